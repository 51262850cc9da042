edges 1 2 3
mud 1 0
ooze 2 0
mud 0 1
