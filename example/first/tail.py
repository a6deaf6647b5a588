evens = [2, 4, 6]
print(evens[1:])
