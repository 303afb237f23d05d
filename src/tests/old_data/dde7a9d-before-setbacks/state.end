
2108462021 3536 21 2 2308
