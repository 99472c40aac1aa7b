PASSES with 2 ties: the buckling factor is 68.720, and 3 is required.
Tolerant of a missing tie: at worst, without the tie at 0.3,4 the factor is 35.003.
Warning: these results need the base at 0.3,0 to be held down against 0.27 kN.
Warning: without the tie at 0.3,4, the base at 0.3,0 has to be held down against 1.54 kN.

The buckled shape, exaggerated, with the wall on the left:
|      ⡏⠉⠉⠉⠉⠉⠉⡏
|     ⢸      ⢰⠁
|    ⢀⠇      ⡎
|    ⡸⠉⠉⠉⠉⠉⠉⢹⠁
|   ⢀⠇      ⡎
|   ⡸      ⢸
|===⡏⠉⠉⠉⠉⠉⠉⡏     tie at 0.3,4
|   ⡇      ⡇
|   ⡇      ⡇
|===⡏⠉⠉⠉⠉⠉⠉⢹     tie at 0.3,2
|   ⡇      ⢸
|   ⡇      ⢸
|   ⠁      ⠈

Tie at          Pull kN  Leaning pull kN  Leaning push kN  Factor without it
0.3,4   fitted     1.38             1.39             0.00             35.003
0.3,2   fitted     0.01             0.01             0.00             46.575

Tube  From   To     Compression kN  Moment kNm
std   0.3,0  0.3,2           -0.36        0.05
std   0.3,2  0.3,4           -0.50        0.32
std   0.3,4  0.3,6           -0.45        0.42
std   0.3,6  0.3,8           -0.21        0.15
std   1.5,0  1.5,2            1.17        0.08
std   1.5,2  1.5,4            1.09        0.38
std   1.5,4  1.5,6            0.81        0.48
std   1.5,6  1.5,8            0.35        0.15
tr    0.3,2  1.5,2           -0.23        0.02
tr    0.3,4  1.5,4           -0.88        0.10
tr    0.3,6  1.5,6           -0.22        0.21
tr    0.3,8  1.5,8           -0.08        0.15
