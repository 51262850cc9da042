edges 1 2 2
mud 1 1
