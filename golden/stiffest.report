PASSES with 1 tie: the buckling factor is 4.246, and 3 is required.
Not tolerant of a missing tie: without the tie at 0,4 the frame can move freely.

The buckled shape, exaggerated, with the wall on the left:
|===⠱⡀    tie at 0,4
|    ⠱⡀
|     ⢱
|     ⠈⡆
|      ⢱
|      ⢸
|      ⢸
|      ⡇
|     ⢸
|     ⡇
|    ⡜
|   ⡜

Tie at          Pull kN  Leaning pull kN  Leaning push kN  Factor without it
0,4     fitted     0.00             0.10             0.10       moves freely

Tube  From  To   Compression kN  Moment kNm
p     0,0   0,4           20.00        0.00
