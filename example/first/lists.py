odds = [1, 3, 5]
print(odds[0])
