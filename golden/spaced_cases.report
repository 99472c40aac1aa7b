PASSES with 3 ties: the buckling factor is 7.868, and 3.5 is required in case working.
Tolerant of a missing tie: at worst, without the tie at 0.3,8 the factor is 4.513 in case working.
Warning: without the tie at 0.3,8, the base at 1.5,0 has to be held down against 0.53 kN in case storm-in.

Case      Factor  Required
working    7.868       3.5  passes
storm-in  26.232         2  passes

Case working. The buckled shape, exaggerated, with the wall on the left:
|     ⢠⠊⠉⠉⠉⠉⠉⢉⠏
|    ⢠⠃     ⢀⠎
|   ⢠⠃     ⢀⠇
|===⡎⠉⠉⠉⠉⠉⠉⡹     tie at 0.3,8
|   ⡇      ⡇
|   ⡇      ⢱
|===⢏⠉⠉⠉⠉⠉⠉⢹     tie at 0.3,6
|   ⢸      ⢸
|   ⢸      ⢸
|===⡎⠉⠉⠉⠉⠉⠉⢹     tie at 0.3,4
|   ⡇      ⢸
|   ⡇      ⢸
|   ⡏⠉⠉⠉⠉⠉⠉⢹
|   ⡇      ⢸
|   ⡇      ⢸
|   ⠈      ⠈

Tie added at    Factor  Case
(as described)   1.767  working
0.3,4            3.306  working  for spacing
0.3,8            5.939  working  for spacing
0.3,6            7.868  working  backs up 0.3,4

Tie at         Leaning pull kN  Case     Leaning push kN  Case      Factor without it  Case
0.3,8   added             0.50  working             1.82  storm-in              4.513  working
0.3,6   added             0.10  working             0.39  storm-in              5.939  working
0.3,4   added             0.52  working             2.01  storm-in              5.598  working

Tube  From    To      Compression kN  Case      Tension kN  Case     Moment kNm  Case
std   0.3,0   0.3,2             2.92  working         0.00  -              0.41  storm-in
std   0.3,2   0.3,4             2.80  working         0.00  -              0.42  storm-in
std   0.3,4   0.3,6             2.66  working         0.00  -              0.22  storm-in
std   0.3,6   0.3,8             2.54  working         0.00  -              0.22  storm-in
std   0.3,8   0.3,10            2.46  working         0.00  -              0.29  storm-in
std   1.5,0   1.5,2             3.00  working         0.00  -              0.36  storm-in
std   1.5,2   1.5,4             2.89  working         0.00  -              0.45  storm-in
std   1.5,4   1.5,6             2.81  working         0.00  -              0.38  storm-in
std   1.5,6   1.5,8             2.70  working         0.00  -              0.41  storm-in
std   1.5,8   1.5,10            2.56  working         0.00  -              0.48  storm-in
tr    0.3,2   1.5,2             0.57  storm-in        0.14  working        0.02  storm-in
tr    0.3,4   1.5,4             1.48  storm-in        0.37  working        0.07  storm-in
tr    0.3,6   1.5,6             0.70  storm-in        0.16  working        0.01  working
tr    0.3,8   1.5,8             1.43  storm-in        0.44  working        0.07  storm-in
tr    0.3,10  1.5,10            0.22  storm-in        0.00  -              0.64  working
