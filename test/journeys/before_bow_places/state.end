
3181268482 5049 10 2 3252
