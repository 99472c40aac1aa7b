FAILS with 1 tie: the buckling factor is 0.885, and 2 is required in case heavy.
Not tolerant of a missing tie: without the tie at 0.3,4 the frame can move freely.
No permitted point is left for another tie.

Case   Factor  Required
bare    8.309         2  passes
heavy   0.885         2  FAILS
same    0.885         2  FAILS
windy   8.309         2  passes

Case heavy. The buckled shape, exaggerated, with the wall on the left:
|===⢱     tie at 0.3,4
|    ⠱⡀
|     ⢣
|     ⠈⡆
|      ⢸
|      ⢸
|      ⢸
|      ⡜
|     ⢰⠁
|     ⡜
|    ⡜
|   ⡜

Tie at          Leaning pull kN  Case   Leaning push kN  Case   Factor without it  Case
0.3,4   fitted          buckled  heavy          buckled  heavy       moves freely  -

Tube  From   To     Compression kN  Case   Tension kN  Case  Moment kNm  Case
std   0.3,0  0.3,1           20.17  heavy        0.00  -           0.56  windy
std   0.3,1  0.3,4           20.13  heavy        0.00  -           0.88  windy
