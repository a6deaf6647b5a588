total = 0
for reading in [21.5, 22.0, 19.8]:
    total += reading
print(total)
