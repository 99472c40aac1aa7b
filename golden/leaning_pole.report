PASSES with 1 tie: the buckling factor is 2.666, and 2 is required.
Not tolerant of a missing tie: without the tie at 0,4 the frame can move freely.

The buckled shape, exaggerated, with the wall on the left:
|======⢸  tie at 0,4
|      ⡎
|      ⡇
|     ⢰⠁
|     ⡎
|     ⡇
|    ⢸
|    ⡇
|    ⡇
|   ⢸
|   ⢸
|   ⡇

Tie at          Pull kN  Leaning pull kN  Leaning push kN  Factor without it
0,4     fitted     0.01             0.06             0.03       moves freely

Tube  From  To   Compression kN  Moment kNm
pole  0,0   0,4            1.50        0.00
