PASSES with 3 ties: the buckling factor is 3.023, and 3 is required in case working.
Not tolerant of a missing tie: without the tie at 0.3,6 the factor is 2.019 in case working.
Warning: without the tie at 0.3,6, the base at 0.3,0 has to be held down against 4.69 kN in case storm-out.
Warning: without the tie at 0.3,6, the base at 1.5,0 has to be held down against 4.69 kN in case storm-in.

Case       Factor  Required
working     3.023         3  passes
loading     5.287         4  passes
storm-out   8.665         2  passes
storm-in    8.658         2  passes

Case working. The buckled shape, exaggerated, with the wall on the left:
|      ⡏⠉⠉⠉⠉⠉⠉⡏
|     ⡸      ⢰⠁
|    ⢀⠇      ⡎
|    ⡜⠉⠉⠉⠉⠉⠉⢹
|   ⢠⠃      ⡇
|   ⡸      ⢸
|===⡏⠉⠉⠉⠉⠉⠉⡝     tie at 0.3,6
|   ⡇      ⡇
|   ⡇      ⢣
|===⡏⠉⠉⠉⠉⠉⠉⢹     tie at 0.3,4
|   ⡇      ⢸
|   ⡇      ⢸
|===⡏⠉⠉⠉⠉⠉⠉⢹     tie at 0.3,2
|   ⡇      ⢸
|   ⡇      ⢸
|   ⠁      ⠈

Tie added at    Factor  Case
(as described)   0.550  loading
0.3,4            2.138  loading
0.3,6            2.893  loading
0.3,2            3.023  working

Tie at         Leaning pull kN  Case       Leaning push kN  Case       Factor without it  Case
0.3,6   added             5.75  storm-out             5.75  storm-in               2.019  working
0.3,4   added             0.37  storm-in              0.37  storm-out              2.603  working
0.3,2   added             2.03  storm-out             2.02  storm-in               2.893  loading

Tube  From    To      Compression kN  Case      Tension kN  Case       Moment kNm  Case
std   0.3,0   0.3,2             5.84  working         0.00  -                0.02  storm-in
std   0.3,2   0.3,4             5.49  working         0.36  storm-out        0.18  storm-in
std   0.3,4   0.3,6             5.26  storm-in        0.83  storm-out        1.27  storm-out
std   0.3,6   0.3,8             4.92  working         0.52  storm-out        1.68  storm-in
std   0.3,8   0.3,10            2.52  working         0.07  storm-out        0.62  storm-in
std   1.5,0   1.5,2            16.14  loading         0.00  -                0.33  storm-in
std   1.5,2   1.5,4            15.79  loading         0.36  storm-in         0.33  storm-out
std   1.5,4   1.5,6             6.61  working         0.83  storm-in         1.53  storm-in
std   1.5,6   1.5,8             6.09  working         0.52  storm-in         1.93  storm-out
std   1.5,8   1.5,10            2.99  working         0.07  storm-in         0.63  storm-out
tr    0.3,2   1.5,2             1.88  storm-in        1.89  storm-out        0.08  storm-out
tr    0.3,4   1.5,4             0.72  storm-in        0.72  storm-out        0.09  storm-out
tr    0.3,6   1.5,6             3.54  storm-in        3.55  storm-out        0.42  storm-in
tr    0.3,8   1.5,8             0.87  storm-in        0.91  storm-out        0.88  storm-out
tr    0.3,10  1.5,10            0.36  storm-in        0.30  storm-out        0.70  working
