# Three source sediments. Edges are in micrometers, and amounts are percent by volume.
edges  0.5   4   16   63   125   250   500
mud       50  35   15    0     0     0
silt       5  25   50   20     0     0
sand       0   0    5   20    50    25
