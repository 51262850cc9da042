edges	4 0 -1.5e0 # phi

löss 1e308 1e308
gravel 0 1e-320