edges 1 2
