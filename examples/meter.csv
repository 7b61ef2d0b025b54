wind,power
6,10
8,25
2,1
7,15
