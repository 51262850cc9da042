# This is shelf.txt with till, which is half mud and half sand.
edges  0.5   4   16   63   125   250   500
mud       50  35   15    0     0     0
silt       5  25   50   20     0     0
sand       0   0    5   20    50    25
till      25  17.5 10   10    25    12.5
