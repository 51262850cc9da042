edges 1 2 3
mud 0x10 2
