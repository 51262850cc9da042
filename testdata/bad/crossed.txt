# No curve is a mix of the others, but a + b is c + d.
edges 1 2 3 4 5
a 1 1 0 0
b 0 0 1 1
c 1 0 1 0
d 0 1 0 1
