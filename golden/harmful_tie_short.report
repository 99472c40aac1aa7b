FAILS with 2 ties: the buckling factor is 6.628, and 8 is required.
Not tolerant of a missing tie: without the tie at 0.3,8.1 the factor is 1.819.
With every permitted point tied, the factor would be 1.969.
Warning: without the tie at 0.3,8.1, the base at 0.3,0 has to be held down against 19.27 kN.
Warning: without the tie at 0.3,2.7, the base at 1.1,0 has to be held down against 1.49 kN.

The buckled shape, exaggerated, with the wall on the left:
|        ⡇
|   ⢠⠤⠤⠤⠤⡇
|   ⡇    ⡇
|   ⡇    ⡇
|   ⡇    ⡇
|===⡧⠤⠤⠤⢤⡇    tie at 0.3,8.1
|   ⡇  ⢠⢪⠃
|   ⡇ ⡠⠊⢸
|   ⡇⡰⠁ ⢸
|   ⡷⠥⠤⠤⠬⡆
|   ⢣    ⢣
|   ⢸    ⠘⡄
|    ⢣    ⢱
|====⠈⣆⣀⣀⣀⣈⡆  tie at 0.3,2.7
|     ⠘⡄   ⡇
|      ⡇   ⡇
|     ⡔⠁  ⡜
|   ⡠⠊   ⡔⠁

Tie added at    Factor
(as described)   0.741
0.3,8.1          2.168
0.3,2.7          6.628

Tie at          Pull kN  Leaning pull kN  Leaning push kN  Factor without it
0.3,8.1  added     3.53             3.68             0.00              1.819
0.3,2.7  added     2.15             2.34             0.00              2.168

Tube  From      To        Compression kN  Moment kNm
std   0.3,0     0.3,2.7             2.73        0.17
std   0.3,2.7   0.3,5.4             2.01        0.30
std   0.3,5.4   0.3,8.1             0.58        0.23
std   0.3,8.1   0.3,10.8           -0.72        0.35
std   1.1,0     1.1,2.7             4.61        0.46
std   1.1,2.7   1.1,5.4             1.93        0.62
std   1.1,5.4   1.1,8.1             1.54        1.05
std   1.1,8.1   1.1,10.8            0.91        1.25
std   1.1,10.8  1.1,11.8            0.04        0.00
tr    0.3,2.7   1.1,2.7            -2.05        0.44
tr    0.3,5.4   1.1,5.4            -0.79        0.11
tr    0.3,8.1   1.1,8.1            -3.14        0.30
tr    0.3,10.8  1.1,10.8           -0.23        0.31
br    0.3,5.4   1.1,8.1             1.70        0.01
