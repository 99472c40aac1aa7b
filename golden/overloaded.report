FAILS with 2 ties: the buckling factor is 0.813, and 3 is required.
Not tolerant of a missing tie: without the tie at 0.3,4 the factor is 0.192.
No permitted point is left for another tie.

The buckled shape, exaggerated, with the wall on the left:
|=====⡰⠉⠉⠉⠉⠉⠉⠉⠉⠉⠉⠉⠉⠉⠱⡀    tie at 0.3,4
|   ⢠⠊               ⠈⢢
|   ⡇                  ⡇
|   ⠣⡀                ⡠⠃
|    ⠱⡀              ⡰⠁
|=====⠈⠲⡒⠒⠒⠒⠒⠒⠒⠒⠒⠒⠒⡲⠒⠁    tie at 0.3,2
|       ⠈⢢       ⢀⠜
|         ⢣     ⢠⠃
|         ⡸     ⠸⡀
|        ⡰⠁      ⠱⡀
|      ⡠⠊         ⠈⠢⡀

Tie added at    Factor
(as described)   0.050
0.3,4            0.230
0.3,2            0.813

Tie at         Pull kN  Leaning pull kN  Leaning push kN  Factor without it
0.3,4   added     0.17          buckled          buckled              0.192
0.3,2   added     0.47          buckled          buckled              0.230

Tube  From   To     Compression kN  Moment kNm
std   0.3,0  0.3,2          100.24        0.01
std   0.3,2  0.3,4          100.13        0.01
std   1.5,0  1.5,2          100.21        0.09
std   1.5,2  1.5,4          100.10        0.09
tr    0.3,2  1.5,2           -0.48        0.01
tr    0.3,4  1.5,4           -0.16        0.01
