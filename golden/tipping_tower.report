PASSES with 1 tie: the buckling factor is 131.304, and 3 is required.
Tolerant of a missing tie: at worst, without the tie at 0.3,4 the factor is 25.975.
Warning: without the tie at 0.3,4, the base at 0.3,0 has to be held down against 1.11 kN.

The buckled shape, exaggerated, with the wall on the left:
|===⠹⡉⠉⠉⠉⠉⠉⠉⠉⠉⠉⠉⠉⠱⡀     tie at 0.3,4
|    ⢇            ⢱
|     ⡇            ⢣
|     ⠘⡄            ⡇
|      ⢱            ⢸
|      ⢸⠤⠤⠤⠤⠤⠤⠤⠤⠤⠤⠤⠤⠬⡆
|      ⢸            ⢰⠁
|      ⢸            ⡜
|     ⢠⠃           ⢠⠃
|    ⡠⠃           ⡠⠃
|   ⡰⠁           ⡰⠁
|   ⠁            ⠁

Tie at          Pull kN  Leaning pull kN  Leaning push kN  Factor without it
0.3,4   fitted     0.44             0.44             0.00             25.975

Tube  From   To     Compression kN  Moment kNm
std   0.3,0  0.3,2            0.36        0.21
std   0.3,2  0.3,4            0.24        0.21
std   1.5,0  1.5,2            0.09        0.16
std   1.5,2  1.5,4           -0.10        0.14
tr    0.3,2  1.5,2           -0.25        0.01
tr    0.3,4  1.5,4           -0.30        0.08
