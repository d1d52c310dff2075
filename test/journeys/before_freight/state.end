
3111094808 33278 88 2 3319
