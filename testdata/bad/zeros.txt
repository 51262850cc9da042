edges 1 2 3
mud 0 0
