
2919686320 2968 12 2 1627
