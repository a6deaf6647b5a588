total = 0
for n in odds:
    total += n
