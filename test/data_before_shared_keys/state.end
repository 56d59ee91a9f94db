
3707929272 5109 15 2 1857
