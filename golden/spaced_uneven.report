PASSES with 2 ties: the buckling factor is 53.093, and 2 is required.
Tolerant of a missing tie: at worst, without the tie at 0.3,6.4 the factor is 15.799.

The buckled shape, exaggerated, with the wall on the left:
|             ⡴⠃
|===⣀⣀⣀⣀⣀⣀⣀⣀⣀⡞⠁    tie at 0.3,6.4
|   ⡇      ⡠⠃
|   ⢱     ⢰⠁
|   ⢸     ⢇
|   ⡜     ⠈⢢
|===⡧⠤⠤⠤⠤⠤⠤⠤⠧⡀     tie at 0.3,3.7
|   ⡇        ⠈⠢⡀
|   ⡇          ⠘⡄
|   ⡇           ⡇
|   ⡇         ⡠⠊
|           ⠐⠊

Tie added at    Factor
(as described)   4.304
0.3,3.7         15.799  for spacing
0.3,6.4         53.093  for spacing

Tie at          Pull kN  Leaning pull kN  Leaning push kN  Factor without it
0.3,6.4  added     0.00             0.01             0.01             15.799
0.3,3.7  added     0.00             0.00             0.00             16.787

Tube  From     To       Compression kN  Moment kNm
std   0.3,1.3  0.3,3.7            0.87        0.00
std   0.3,3.7  0.3,6.4            0.74        0.02
std   1.5,1    1.5,3.7            0.93        0.00
std   1.5,3.7  1.5,6.4            0.78        0.02
std   1.5,6.4  1.5,7.4            0.04        0.00
tr    0.3,3.7  1.5,3.7           -0.01        0.00
tr    0.3,6.4  1.5,6.4            0.01        0.16
