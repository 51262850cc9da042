# Edges are in phi.
edges	4	0	-1.5

löss	8	0 # in grams
gravel	0	.5