reading = 23.1
if reading > 22:
    print("warm")
else:
    print("cool")
