edges 1 2 3
mud 1 2 3
