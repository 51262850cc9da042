# Neither end member has grains in the middle bin.
edges  1 2 3 4
fine    1 0 0
coarse  0 0 1
