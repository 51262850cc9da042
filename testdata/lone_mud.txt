edges  1 2 3 4
mud     3 1 0
