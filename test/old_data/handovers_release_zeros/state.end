
2145242556 13285 39 2 3971
