edges 1 3 2
mud 1 1
