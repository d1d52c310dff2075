
2488311391 6678 7 3 6530
9
