ncols 20
nrows 18
XLLCENTER 501500
YLLCENTER 4001500
cellsize 3000
NODATA_value -9999
-9999 -9999 -9999 -9999 0.75 0.5 0.75 0.75 0.5 0.5 1 1 0.5 0.75 0.125 0.5 1 1 0.75 1
-9999 -9999 -9999 1 1 0.5 0.125 0.125 1 0.5 0.75 0.75 0.125 0.125 0.5 0.125 1 0.5 1 0.5
-9999 -9999 1 1 1 1 1 0.5 1 0.75 1 0.75 0.5 1 0.5 1 0.125 1 0.75 1
-9999 0.125 1 0.75 0.125 1 0.75 0.5 1 0.125 1 1 1 0.5 1 1 1 0.5 1 0.75
1 1 0.75 1 1 0.125 1 1 1 1 0.75 0.75 0.125 0.75 0.75 1 0.5 0.125 1 0.125
1 1 1 1 1 1 0.75 1 1 1 0.125 1 1 1 0.75 0.75 1 0.125 0.5 1
0.75 0.5 1 0.125 1 0.75 0.125 0.75 1 0.75 0.75 1 1 1 0.5 1 1 1 1 0.75
0.5 0.125 0.5 1 1 1 1 0.75 1 1 0.5 1 1 0.75 1 1 1 1 0.5 0.125
1 1 0.5 1 1 0.5 0.75 1 0.5 0.75 0.5 1 0.75 1 0.125 1 1 1 0.5 1
0.125 1 1 0.125 0.125 0.5 1 0.125 0.75 0.75 0.5 1 0.75 1 1 1 1 0.5 1 1
0.125 0.125 0.75 1 0.75 0.5 0.75 1 0.5 1 0.125 1 1 1 0.75 0.5 0.125 0.5 0.5 1
1 1 1 0.125 1 1 1 0.75 0.75 1 1 1 1 1 1 0.5 0.5 1 1 1
1 0.75 1 0.125 0.125 0.125 0.5 0.5 1 0.5 1 1 0.75 1 0.125 1 1 1 0.5 0.125
1 0.75 1 0.125 1 1 1 1 1 0.75 0.5 1 0.125 1 0.125 0.125 0.125 1 1 1
1 0.125 0.75 1 0.75 1 0.75 0.5 1 0.5 0.125 0.75 0.75 0.5 1 0.5 0 0 0 0
1 1 1 0.125 1 1 0.75 0.125 1 0.75 0.125 0.125 0.5 0.75 0.75 0.75 0 0 0 0
0.5 1 0.5 0.5 1 1 0.5 1 0.75 1 1 0.125 1 0.75 0.5 0.125 0 0 0 0
0.75 1 1 1 1 1 0.125 0.5 1 0.5 1 1 0.125 0.75 0.75 1 0 0 0 0
