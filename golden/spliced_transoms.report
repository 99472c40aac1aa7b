PASSES with 1 tie: the buckling factor is 8.191, and 3 is required.
Not tolerant of a missing tie: without the tie at 0.3,2 the factor is 1.128.

The buckled shape, exaggerated, with the wall on the left:
|=====⡠⠊⠉⠉⠉⠉⠉⠉⠉⠉⠉⠉⠉⠉⠉⠉⠉⠉⠉⢏⠉⠉⠉⠉⠉⠉⠉⠉⠉⠉⠉⠉⠉⠉⠉⢹  tie at 0.3,2
|    ⡜                    ⠣⡀             ⡜
|   ⡸                      ⠸⡀            ⡇
|   ⡇                      ⢀⠇            ⡇
|   ⢣                      ⢸             ⡇
|    ⠣⡀                   ⡔⠁             ⢣
|     ⠱⡀                ⢀⠔⠁              ⢸
|      ⠈                ⠈                ⠈

Tie added at    Factor
(as described)   1.128
0.3,2            8.191

Tie at         Pull kN  Leaning pull kN  Leaning push kN  Factor without it
0.3,2   added     0.00             0.18             0.18              1.128

Tube  From   To     Compression kN  Moment kNm
std   0.3,0  0.3,2           12.11        0.00
std   1.5,0  1.5,2           12.14        0.00
std   2.7,0  2.7,2           12.11        0.00
tr    0.3,2  1.5,2            0.00        0.01
tr    1.5,2  2.7,2            0.00        0.01
