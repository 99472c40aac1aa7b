PASSES with 2 ties: the buckling factor is 3.203, and 3 is required.
Tolerant of a missing tie: at worst, without the tie at 0.3,4 the factor is 3.202.

The buckled shape, exaggerated, with the wall on the left:
|      ⡜⠉⠉⠉⠉⠉⠉⢹
|     ⢠⠃     ⢀⠇
|     ⡎      ⡸
|    ⢰⠉⠉⠉⠉⠉⠉⢉⠇
|    ⡎      ⡸
|   ⢰⠁     ⢀⠇
|===⡸⠉⠉⠉⠉⠉⠉⢹     tie at 0.3,4 and 1.5,4
|   ⡇      ⢸
|   ⡇      ⡇
|   ⡏⠉⠉⠉⠉⠉⠉⡇
|   ⡇      ⢸
|   ⢱      ⢸
|   ⠈      ⠈

Tie added at    Factor
(as described)   1.491
0.3,4            3.203
1.5,4            3.203  backs up 0.3,4

Tie at         Pull kN  Leaning pull kN  Leaning push kN  Factor without it
0.3,4   added     2.77             2.86             0.00              3.202
1.5,4   added     2.78             2.87             0.00              3.203

Tube  From   To     Compression kN  Moment kNm
s     0.3,0  0.3,2            0.62        0.22
s     0.3,2  0.3,4            0.36        1.31
s     0.3,4  0.3,6            0.90        1.70
s     0.3,6  0.3,8            2.18        0.47
s     1.5,0  1.5,2            6.27        0.34
s     1.5,2  1.5,4            6.31        1.53
s     1.5,4  1.5,6            5.54        1.92
s     1.5,6  1.5,8            4.04        0.69
t     0.3,2  1.5,2           -0.92        0.09
t     0.3,4  1.5,4           -0.73        0.39
t     0.3,6  1.5,6           -0.99        0.85
t     0.3,8  1.5,8           -0.25        0.90
