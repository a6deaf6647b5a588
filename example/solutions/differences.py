"""Print the difference between every morning reading and every evening one."""
readings = [21.5, 22.0, 19.8, 20.4]
for morning in readings[:2]:
    for evening in readings[2:]:
        print(morning - evening)
