edges 1
mud
