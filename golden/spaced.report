PASSES with 2 ties: the buckling factor is 7.699, and 3 is required.
Tolerant of a missing tie: at worst, without the tie at 0.3,4 the factor is 5.184.
Warning: without the tie at 0.3,8, the base at 0.3,0 has to be held down against 2.11 kN.

The buckled shape, exaggerated, with the wall on the left:
|      ⡎⠉⠉⠉⠉⠉⠉⡹
|     ⢰⠁     ⢠⠃
|     ⡇      ⡜
|    ⢸⠉⠉⠉⠉⠉⠉⢩⠃
|    ⡇      ⡜
|   ⢸      ⢠⠃
|===⡜⠉⠉⠉⠉⠉⠉⢹     tie at 0.3,8
|   ⡇      ⡸
|   ⡇      ⡇
|   ⡏⠉⠉⠉⠉⠉⠉⢇
|   ⡇      ⢸
|   ⢣      ⢸
|===⢸⠉⠉⠉⠉⠉⠉⢹     tie at 0.3,4
|   ⢸      ⢸
|   ⢸      ⢸
|   ⢸⠉⠉⠉⠉⠉⠉⢹
|   ⢸      ⢸
|   ⢸      ⢸
|   ⠈      ⠈

Tie added at    Factor
(as described)   2.799
0.3,4            5.357  for spacing
0.3,8            7.699  for spacing

Tie at         Pull kN  Leaning pull kN  Leaning push kN  Factor without it
0.3,8   added     1.32             1.36             0.00              5.357
0.3,4   added     0.75             0.74             0.00              5.184

Tube  From    To      Compression kN  Moment kNm
std   0.3,0   0.3,2             1.18        0.17
std   0.3,2   0.3,4             1.06        0.18
std   0.3,4   0.3,6             0.89        0.07
std   0.3,6   0.3,8             0.75        0.30
std   0.3,8   0.3,10            0.83        0.41
std   0.3,10  0.3,12            1.07        0.10
std   1.5,0   1.5,2             2.55        0.15
std   1.5,2   1.5,4             2.45        0.17
std   1.5,4   1.5,6             2.40        0.13
std   1.5,6   1.5,8             2.32        0.36
std   1.5,8   1.5,10            2.02        0.47
std   1.5,10  1.5,12            1.55        0.19
tr    0.3,2   1.5,2            -0.23        0.01
tr    0.3,4   1.5,4            -0.57        0.04
tr    0.3,6   1.5,6            -0.21        0.02
tr    0.3,8   1.5,8            -0.85        0.11
tr    0.3,10  1.5,10           -0.26        0.22
tr    0.3,12  1.5,12           -0.05        0.34
