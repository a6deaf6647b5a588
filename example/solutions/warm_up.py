"""Drop the two readings that were taken while the sensor warmed up."""
readings = [3.0, 14.2, 21.5, 22.0, 19.8]
print(readings[2:])
