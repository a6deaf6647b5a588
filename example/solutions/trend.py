"""Say whether the day ended warmer than it began."""
readings = [21.5, 22.0, 19.8]
if readings[-1] > readings[0]:
    print("warmer")
else:
    print("no warmer")
