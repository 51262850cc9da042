edges 1 2 3 4 5
clay 1 0 0 0
silt 0 1 0 0
sand 0 0 1 0
