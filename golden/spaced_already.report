PASSES with 1 tie: the buckling factor is 3.949, and 3 is required.
Not tolerant of a missing tie: without the tie at 0.3,4 the factor is 1.834.
Warning: without the tie at 0.3,4, the base at 0.3,0 has to be held down against 2.49 kN.

The buckled shape, exaggerated, with the wall on the left:
|      ⡜⠉⠉⠉⠉⠉⠉⢹
|     ⢠⠃     ⢀⠇
|     ⡎      ⡸
|    ⢰⠉⠉⠉⠉⠉⠉⢉⠇
|    ⡎      ⡸
|   ⢰⠁     ⢀⠇
|===⢸⠉⠉⠉⠉⠉⠉⢹     tie at 0.3,4
|   ⡇      ⢸
|   ⡇      ⡇
|   ⡏⠉⠉⠉⠉⠉⠉⡇
|   ⡇      ⢸
|   ⢱      ⢸
|   ⠈      ⠈

Tie at          Pull kN  Leaning pull kN  Leaning push kN  Factor without it
0.3,4   fitted     1.39             1.45             0.00              1.834

Tube  From   To     Compression kN  Moment kNm
std   0.3,0  0.3,2            2.13        0.06
std   0.3,2  0.3,4            1.99        0.33
std   0.3,4  0.3,6            2.04        0.43
std   0.3,6  0.3,8            2.28        0.05
std   1.5,0  1.5,2            3.56        0.09
std   1.5,2  1.5,4            3.48        0.38
std   1.5,4  1.5,6            3.20        0.47
std   1.5,6  1.5,8            2.74        0.23
tr    0.3,2  1.5,2           -0.23        0.02
tr    0.3,4  1.5,4           -0.86        0.10
tr    0.3,6  1.5,6           -0.30        0.22
tr    0.3,8  1.5,8           -0.02        0.65
