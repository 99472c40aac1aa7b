PASSES with 2 ties: the buckling factor is 11.005, and 3 is required.
Tolerant of a missing tie: at worst, without the tie at 0,3.5 the factor is 3.000.

The buckled shape, exaggerated, with the wall on the left:
|   ⠑⣄
|====⠈⠣⡀     tie at 0,3.5
|      ⠙⣄
|=======⠈⡆   tie at 0,3
|        ⠘⡄
|         ⡇
|         ⡇
|        ⢠⠃
|        ⡎
|       ⡸
|      ⡜
|     ⢰⠁

Tie added at    Factor
(as described)  10.874
0,3             11.005  backs up 0,3.5

Tie at          Pull kN  Leaning pull kN  Leaning push kN  Factor without it
0,3.5   fitted     0.00             0.01             0.01              3.000
0,3     added      0.00             0.00             0.00             10.874

Tube  From   To     Compression kN  Moment kNm
p     0,0    0,3              2.00        0.00
p     0,3    0,3.5            2.00        0.00
p     0,3.5  0,4              2.00        0.00
