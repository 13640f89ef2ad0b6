ncols 8
nrows 3
xllcorner 0
yllcorner 0
cellsize 10
9 9 9 9 9 9 9 9
8 2 5 1 3 6 2 4
9 9 9 9 9 9 9 9
