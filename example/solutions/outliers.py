"""Print the readings that are too high to be true."""
import numpy as np

readings = np.array([21.5, 99.9, 19.8])
print(readings[readings > 50])
