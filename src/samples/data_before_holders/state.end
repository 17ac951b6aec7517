
1596457982 5705 18 2 3708
