# Clay and mud are each 0.9% from the other two curves, though no pair is closer than 8%.
edges 1 2 3 4
clay   1  0 0
mud  100  9 0
silt   0 10 1
