
3389941133 3323 14 2 2295
