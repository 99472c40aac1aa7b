PASSES with 1 tie: the buckling factor is 3.000, and 3 is required.
Not tolerant of a missing tie: without the tie at 0,3 the factor is 1.238.

The buckled shape, exaggerated, with the wall on the left:
|      ⢸
|      ⡎
|     ⢰⠁
|=====⡎   tie at 0,3
|    ⢀⠇
|    ⢸
|    ⡇
|   ⢠⠃
|   ⢸
|   ⡸
|   ⡇
|   ⡇

Tie added at    Factor
(as described)   1.238
0,3              3.000

Tie at         Pull kN  Leaning pull kN  Leaning push kN  Factor without it
0,3     added     0.00             0.01             0.01              1.238

Tube  From  To   Compression kN  Moment kNm
p     0,0   0,3            2.00        0.00
p     0,3   0,4            2.00        0.00
