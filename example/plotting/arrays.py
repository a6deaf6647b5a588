import numpy as np

readings = np.loadtxt("readings.csv")
print(readings[:7])
print(np.linalg.norm(readings))
