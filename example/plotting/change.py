"""Print how much the reading changed each day."""
print(np.diff(readings))
