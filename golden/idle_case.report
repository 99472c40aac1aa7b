FAILS with 1 tie: the buckling factor is 2.229, and 3 is required in case loaded.
Not tolerant of a missing tie: without the tie at 0,8 the frame can move freely.
No permitted point is left for another tie.

Case       Factor  Required
idle    unlimited         3  passes
loaded      2.229         3  FAILS

Case idle. Nothing is in compression, so the frame doesn't buckle:
|===⡇  tie at 0,8
|   ⡇
|   ⡇
|   ⡇
|   ⡇
|   ⡇
|   ⡇
|   ⡇
|   ⡇
|   ⡇
|   ⡇
|   ⡇
|   ⠁

Tie at          Pull kN  Leaning pull kN  Leaning push kN  Factor without it
0,8     fitted     0.00             0.00             0.00       moves freely

Tube  From  To   Compression kN  Moment kNm
pole  0,0   0,8            0.00        0.00
