edges 1 2 1e999
mud 1 2
