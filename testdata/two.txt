edges 2 16 63 500 2000
mud 1 1 0 0
sand 0 0 1 0
