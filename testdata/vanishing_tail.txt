edges 0.5 4 63 250 2000 4000
mud 21.2 77.6 1.36e-05 5.17e-53 0
sand 0.000568 2.2 72.9 24.9 7.55e-308
