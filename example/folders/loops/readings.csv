day,reading
1,3
2,5
