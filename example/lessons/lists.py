readings = [21.5, 22.0, 19.8]
print(readings[0], readings[-1])
readings.append(20.4)
