"""Add up all but the first of the readings."""
total = 0
for reading in readings[1:]:
    total += reading
