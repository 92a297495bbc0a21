
2125379458 3108 6 2 2350
