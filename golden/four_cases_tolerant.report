PASSES with 4 ties: the buckling factor is 8.803, and 4 is required in case loading.
Tolerant of a missing tie: at worst, without the tie at 0.3,8 the factor is 3.023 in case working.

Case       Factor  Required
working     6.874         3  passes
loading     8.803         4  passes
storm-out  19.813         2  passes
storm-in   19.791         2  passes

Case loading. The buckled shape, exaggerated, with the wall on the left:
|   ⢸⠉⠉⠉⠉⠉⠉⢹
|   ⡇      ⢸
|   ⡇      ⢸
|===⡏⠉⠉⠉⠉⠉⠉⡹     tie at 0.3,8
|   ⡇      ⡇
|   ⡇      ⢣
|===⡏⠉⠉⠉⠉⠉⠉⢹     tie at 0.3,6
|   ⡇      ⠈⡆
|   ⡇      ⢠⠃
|===⡏⠉⠉⠉⠉⠉⡩⠃     tie at 0.3,4
|   ⡇    ⢰⠁
|   ⢣    ⠈⠢⡀
|===⢸⠉⠉⠉⠉⠉⠉⠉⠢⢄   tie at 0.3,2
|   ⡸         ⢣
|   ⡇       ⣀⠔⠁
|   ⠁      ⠈

Tie added at    Factor  Case
(as described)   0.775  loading
0.3,4            1.786  working
0.3,6            2.987  working
0.3,8            4.187  loading
0.3,2            8.803  loading  backs up 0.3,4

Tie at         Leaning pull kN  Case       Leaning push kN  Case      Factor without it  Case
0.3,8   added             2.88  storm-out             2.88  storm-in              3.023  working
0.3,6   added             1.08  storm-out             1.08  storm-in              4.693  working
0.3,4   added             1.66  storm-out             1.66  storm-in              7.148  loading
0.3,2   added             1.76  storm-out             1.76  storm-in              4.187  loading

Tube  From    To      Compression kN  Case      Tension kN  Case       Moment kNm  Case
std   0.3,0   0.3,2             6.44  working         0.00  -                0.03  storm-out
std   0.3,2   0.3,4             6.09  working         0.00  -                0.03  storm-out
std   0.3,4   0.3,6             5.74  working         0.00  -                0.05  storm-in
std   0.3,6   0.3,8             5.38  working         0.00  -                0.35  storm-out
std   0.3,8   0.3,10            2.67  working         0.00  -                0.47  storm-in
std   1.5,0   1.5,2            10.14  loading         0.00  -                0.32  storm-in
std   1.5,2   1.5,4             9.79  loading         0.00  -                0.31  storm-out
std   1.5,4   1.5,6             5.97  working         0.00  -                0.27  storm-out
std   1.5,6   1.5,8             5.63  working         0.00  -                0.67  storm-in
std   1.5,8   1.5,10            2.83  working         0.00  -                0.80  storm-out
tr    0.3,2   1.5,2             1.77  storm-in        1.78  storm-out        0.08  storm-out
tr    0.3,4   1.5,4             1.61  storm-in        1.60  storm-out        0.07  working
tr    0.3,6   1.5,6             1.34  storm-in        1.35  storm-out        0.07  working
tr    0.3,8   1.5,8             2.28  storm-in        2.32  storm-out        0.68  working
tr    0.3,10  1.5,10            0.36  storm-in        0.30  storm-out        0.70  working
