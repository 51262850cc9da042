# With a few of the smallest floats as amounts, rounding takes the fit to these in circles.
edges 1 2 3 4 5 6
a 1 0 9 5 0
b 0 6 0 8 0
c 9 0 1 7 0
