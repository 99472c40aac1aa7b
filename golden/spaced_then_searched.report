PASSES with 4 ties: the buckling factor is 9.585, and 7 is required.
Not tolerant of a missing tie: without the tie at 0.3,4 the factor is 5.075.

The buckled shape, exaggerated, with the wall on the left:
|===⢸⠉⠉⠉⠉⠉⠉⢹     tie at 0.3,12
|   ⢸      ⢸
|   ⢸      ⢸
|===⢸⠉⠉⠉⠉⠉⠉⢹     tie at 0.3,10
|   ⢸      ⠈⡆
|   ⢸       ⡇
|   ⢸⠉⠉⠉⠉⠉⠉⠉⡇
|   ⢸       ⡇
|   ⢸      ⢰⠁
|===⡜⠉⠉⠉⠉⠉⠉⢹     tie at 0.3,6
|   ⡇      ⡎
|   ⢇      ⢱
|===⠘⡍⠉⠉⠉⠉⠉⠉⢆    tie at 0.3,4
|    ⠈⢆     ⠈⢢
|     ⠈⡆      ⢣
|      ⢸⠉⠉⠉⠉⠉⠉⢹
|     ⢠⠃     ⢀⠎
|    ⡰⠁     ⡠⠊
|   ⠈      ⠈

Tie added at    Factor
(as described)   3.054
0.3,4            3.535  for spacing
0.3,10           6.285  for spacing
0.3,12           9.585

Tie at          Pull kN  Leaning pull kN  Leaning push kN  Factor without it
0.3,12  added      0.11             0.13             0.00              6.285
0.3,10  added      0.70             0.71             0.00              8.137
0.3,6   fitted     0.56             0.55             0.00              6.943
0.3,4   added      0.71             0.73             0.00              5.075

Tube  From    To      Compression kN  Moment kNm
std   0.3,0   0.3,2             3.13        0.17
std   0.3,2   0.3,4             3.01        0.17
std   0.3,4   0.3,6             2.84        0.08
std   0.3,6   0.3,8             2.78        0.12
std   0.3,8   0.3,10            2.66        0.12
std   0.3,10  0.3,12            2.52        0.09
std   1.5,0   1.5,2             3.00        0.14
std   1.5,2   1.5,4             2.90        0.17
std   1.5,4   1.5,6             2.85        0.14
std   1.5,6   1.5,8             2.69        0.14
std   1.5,8   1.5,10            2.58        0.18
std   1.5,10  1.5,12            2.50        0.17
tr    0.3,2   1.5,2            -0.23        0.01
tr    0.3,4   1.5,4            -0.55        0.03
tr    0.3,6   1.5,6            -0.49        0.03
tr    0.3,8   1.5,8            -0.18        0.01
tr    0.3,10  1.5,10           -0.65        0.03
tr    0.3,12  1.5,12           -0.08        0.64
