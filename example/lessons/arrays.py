import numpy as np

grid = np.array([[21.5, 22.0], [19.8, 20.4]])
print(grid.mean(axis=0))
print(grid[:, 0])
print(grid[grid > 21])
