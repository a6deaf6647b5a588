readings = [21.5, 22.0, 19.8, 20.4]
print(readings[:2], readings[::2])
