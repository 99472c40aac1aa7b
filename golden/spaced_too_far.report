FAILS with 2 ties: the buckling factor is 6.285, and 2 is required.
Not tolerant of a missing tie: it fails with every tie in place.
The gap from 2 m up to 6 m is longer than the tie spacing of 3 m.

The buckled shape, exaggerated, with the wall on the left:
|      ⡰⠉⠉⠉⠉⠉⠉⢩⠃
|     ⡰⠁     ⡰⠁
|    ⡸      ⡰⠁
|===⢰⠉⠉⠉⠉⠉⠉⢉⠇     tie at 0.3,6
|   ⡎      ⢸
|   ⡇      ⡇
|   ⡏⠉⠉⠉⠉⠉⠉⢱
|   ⢱      ⢸
|   ⠸⡀      ⡇
|====⡏⠉⠉⠉⠉⠉⠉⡇     tie at 0.3,2
|    ⡇      ⡇
|    ⡇      ⡇
|    ⠁      ⠁

Tie added at    Factor
(as described)   1.834
0.3,2            3.534  for spacing
0.3,6            6.285  for spacing

Tie at         Pull kN  Leaning pull kN  Leaning push kN  Factor without it
0.3,6   added     0.83             0.87             0.00              3.534
0.3,2   added     0.65             0.66             0.00              4.033

Tube  From   To     Compression kN  Moment kNm
std   0.3,0  0.3,2            2.76        0.04
std   0.3,2  0.3,4            2.67        0.09
std   0.3,4  0.3,6            2.56        0.10
std   0.3,6  0.3,8            2.45        0.10
std   1.5,0  1.5,2            2.93        0.13
std   1.5,2  1.5,4            2.80        0.14
std   1.5,4  1.5,6            2.69        0.22
std   1.5,6  1.5,8            2.57        0.23
tr    0.3,2  1.5,2           -0.56        0.02
tr    0.3,4  1.5,4           -0.17        0.01
tr    0.3,6  1.5,6           -0.71        0.01
tr    0.3,8  1.5,8           -0.02        0.64
