MeshVersionFormatted 2
# An L-shaped bracket: two cubes of material 1, and a cube of material 2 on top of the first.
Dimension 3
Vertices
16
0 0 0 0
1 0 0 0
1 1 0 0
1 1 1 0
1 0 1 0
0 1 0 0
0 1 1 0
0 0 1 0
2 0 0 0
2 1 0 0
2 1 1 0
2 0 1 0
1 1 2 0
1 0 2 0
0 1 2 0
0 0 2 0
Tetrahedra
18
1 2 3 4 1
1 2 5 4 1
1 6 3 4 1
1 6 7 4 1
1 8 5 4 1
1 8 7 4 1
2 9 10 11 1
2 9 12 11 1
2 3 10 11 1
2 3 4 11 1
2 5 12 11 1
2 5 4 11 1
8 5 4 13 2
8 5 14 13 2
8 7 4 13 2
8 7 15 13 2
8 16 14 13 2
8 16 15 13 2
End
