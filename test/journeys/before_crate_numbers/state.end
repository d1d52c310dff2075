
2205300266 142581 443 3 5286
