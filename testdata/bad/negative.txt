edges 1 2 3
mud 2 -1
