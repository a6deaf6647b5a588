"""Convert a temperature to kelvins."""
celsius = 21.5
print(celsius + 273.15)
