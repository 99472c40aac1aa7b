FAILS with 4 ties: the buckling factor is 3.376, and 4 is required.
Not tolerant of a missing tie: without the tie at 0.3,5.4 the factor is 1.969.
No permitted point is left for another tie.
Warning: without the tie at 0.3,10.8, the base at 0.3,0 has to be held down against 0.93 kN.
Warning: without the tie at 0.3,5.4, the base at 1.1,0 has to be held down against 3.16 kN.

The buckled shape, exaggerated, with the wall on the left:
|        ⢸
|===⢠⠤⠤⠤⠤⢼   tie at 0.3,10.8
|   ⢸    ⢸
|   ⢸    ⢸
|   ⢸    ⢸
|===⢸⠤⠤⠤⠤⣼   tie at 0.3,8.1
|   ⢸  ⢀⠔⢹
|   ⢸ ⢀⠜ ⡜
|   ⢸⢠⠊  ⢣
|===⢸⠮⠤⠤⠤⢼   tie at 0.3,5.4
|   ⡜    ⢸
|   ⡇    ⠸⡀
|   ⢣     ⡇
|===⠈⣆⣀⣀⣀⣀⡇  tie at 0.3,2.7
|    ⠈⢢   ⡇
|      ⢱  ⡇
|      ⡎ ⢰⠁
|   ⢀⠔⠉  ⢸

Tie added at    Factor
(as described)   5.488
0.3,10.8         3.376  for spacing

Tie at            Pull kN  Leaning pull kN  Leaning push kN  Factor without it
0.3,10.8  added      1.24             1.25             0.00              5.488
0.3,8.1   fitted     1.46             1.49             0.00              6.324
0.3,5.4   fitted     1.51             1.55             0.00              1.969
0.3,2.7   fitted     1.38             1.52             0.00              2.004

Tube  From      To        Compression kN  Moment kNm
std   0.3,0     0.3,2.7             6.15        0.19
std   0.3,2.7   0.3,5.4             4.81        0.09
std   0.3,5.4   0.3,8.1             2.94        0.14
std   0.3,8.1   0.3,10.8            0.92        0.32
std   1.1,0     1.1,2.7             1.19        0.56
std   1.1,2.7   1.1,5.4            -0.98        0.45
std   1.1,5.4   1.1,8.1            -1.18        0.49
std   1.1,8.1   1.1,10.8           -0.80        0.45
std   1.1,10.8  1.1,11.8            0.04        0.00
tr    0.3,2.7   1.1,2.7            -1.50        0.31
tr    0.3,5.4   1.1,5.4            -1.93        0.03
tr    0.3,8.1   1.1,8.1            -1.74        0.31
tr    0.3,10.8  1.1,10.8           -1.03        0.43
br    0.3,5.4   1.1,8.1             1.95        0.01
