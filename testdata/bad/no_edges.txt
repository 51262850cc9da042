mud 1 2
