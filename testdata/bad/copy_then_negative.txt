edges 1 2 3
mud 1 0
copy 1 0
sand 0 -1
