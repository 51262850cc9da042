# Clay and mud are each 1.1% from the other two curves.
edges 1 2 3 4
clay   1  0 0
mud  100 11 0
silt   0 10 1
