
3402397121 3416 14 2 2295
