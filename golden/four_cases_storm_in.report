PASSES with 3 ties: the buckling factor is 3.023, and 3 is required in case working.
Not tolerant of a missing tie: without the tie at 0.3,6 the factor is 2.019 in case working.
Warning: without the tie at 0.3,6, the base at 0.3,0 has to be held down against 4.69 kN in case storm-out.
Warning: without the tie at 0.3,6, the base at 1.5,0 has to be held down against 4.69 kN in case storm-in.

Case       Factor  Required
working     3.023         3  passes
loading     5.287         4  passes
storm-out   8.665         2  passes
storm-in    8.658         2  passes

Case storm-in. The buckled shape, exaggerated, with the wall on the left:
|      ⡏⠉⠉⠉⠉⠉⠉⡏
|     ⡸      ⢰⠁
|    ⢀⠇      ⡎
|    ⡸⠉⠉⠉⠉⠉⠉⢹⠁
|   ⢠⠃      ⡇
|   ⡸      ⢸
|===⡏⠉⠉⠉⠉⠉⠉⡹     tie at 0.3,6
|   ⡇      ⡇
|   ⡇      ⢸
|===⡏⠉⠉⠉⠉⠉⠉⢹     tie at 0.3,4
|   ⡇      ⢸
|   ⡇      ⢸
|===⡏⠉⠉⠉⠉⠉⠉⢹     tie at 0.3,2
|   ⡇      ⢸
|   ⡇      ⢸
|   ⠁      ⠈

Tie added at    Factor  Case
(as described)   0.550  loading
0.3,4            2.138  loading
0.3,6            2.893  loading
0.3,2            3.023  working

Tie at         Pull kN  Leaning pull kN  Leaning push kN  Factor without it
0.3,6   added    -5.52             0.00             5.75              5.560
0.3,4   added     0.12             0.37             0.00              7.330
0.3,2   added    -1.96             0.00             2.02              8.425

Tube  From    To      Compression kN  Moment kNm
std   0.3,0   0.3,2             5.84        0.02
std   0.3,2   0.3,4             5.49        0.18
std   0.3,4   0.3,6             5.26        1.27
std   0.3,6   0.3,8             4.24        1.68
std   0.3,8   0.3,10            1.89        0.62
std   1.5,0   1.5,2             0.07        0.33
std   1.5,2   1.5,4            -0.36        0.32
std   1.5,4   1.5,6            -0.83        1.53
std   1.5,6   1.5,8            -0.52        1.92
std   1.5,8   1.5,10           -0.07        0.58
tr    0.3,2   1.5,2             1.88        0.06
tr    0.3,4   1.5,4             0.72        0.09
tr    0.3,6   1.5,6             3.54        0.42
tr    0.3,8   1.5,8             0.87        0.87
tr    0.3,10  1.5,10            0.36        0.62
