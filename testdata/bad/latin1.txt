edges 1 2
löss 1
