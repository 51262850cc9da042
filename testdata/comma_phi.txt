edges 4 2 0 -1
fine,grey 1 0 0
coarse 0 1 1
