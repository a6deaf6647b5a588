"""Find the mean of the readings."""
readings = [21.5, 22.0, 19.8]
total = 0
for reading in readings:
    total += reading
print(total / len(readings))
