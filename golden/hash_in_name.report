FAILS with 5 ties: the buckling factor is 2.207, and 3 is required in case bay#2.
Not tolerant of a missing tie: without the tie at 0.3,2 the factor is 1.046 in case bay#2.
No permitted point is left for another tie.

Case       Factor  Required
working    13.153         3  passes
loading     5.543         4  passes
storm-out  29.621         2  passes
storm-in   29.511         2  passes
bay#2       2.207         3  FAILS

Case bay#2. The buckled shape, exaggerated, with the wall on the left:
|===⡏⠉⠉⠉⠉⠉⠉⢹     tie at 0.3,10
|   ⡇      ⢸
|   ⡇      ⢸
|===⡏⠉⠉⠉⠉⠉⠉⡹     tie at 0.3,8
|   ⡇      ⡇
|   ⡇      ⢣
|===⡏⠉⠉⠉⠉⠉⠉⢹     tie at 0.3,6
|   ⡇       ⡇
|   ⡇      ⢠⠃
|===⡏⠉⠉⠉⠉⠉⡩⠃     tie at 0.3,4
|   ⡇    ⢰⠁
|   ⢣    ⠈⠢⡀
|===⢸⠉⠉⠉⠉⠉⠉⠉⠢⢄   tie at 0.3,2
|   ⡸         ⢣
|   ⡇       ⣀⠔⠁
|   ⠁      ⠈

Tie added at    Factor  Case
(as described)   0.193  bay#2
0.3,4            0.602  bay#2
0.3,6            0.999  bay#2
0.3,2            1.101  bay#2
0.3,8            2.206  bay#2
0.3,10           2.207  bay#2

Tie at         Leaning pull kN  Case       Leaning push kN  Case      Factor without it  Case
0.3,10  added             0.70  storm-out             0.70  storm-in              2.206  bay#2
0.3,8   added             1.72  storm-out             1.72  storm-in              2.203  bay#2
0.3,6   added             1.60  storm-out             1.60  storm-in              2.127  bay#2
0.3,4   added             1.60  storm-out             1.60  storm-in              1.757  bay#2
0.3,2   added             1.76  storm-out             1.76  storm-in              1.046  bay#2

Tube  From    To      Compression kN  Case      Tension kN  Case       Moment kNm  Case
std   0.3,0   0.3,2            16.22  bay#2           0.00  -                0.03  storm-out
std   0.3,2   0.3,4            15.86  bay#2           0.00  -                0.03  storm-out
std   0.3,4   0.3,6            15.50  bay#2           0.00  -                0.01  loading
std   0.3,6   0.3,8            15.13  bay#2           0.00  -                0.10  bay#2
std   0.3,8   0.3,10            7.56  bay#2           0.00  -                0.31  bay#2
std   1.5,0   1.5,2            40.09  bay#2           0.00  -                0.32  storm-in
std   1.5,2   1.5,4            39.75  bay#2           0.00  -                0.31  storm-out
std   1.5,4   1.5,6            15.41  bay#2           0.00  -                0.27  storm-out
std   1.5,6   1.5,8            15.08  bay#2           0.00  -                0.31  storm-in
std   1.5,8   1.5,10            7.54  bay#2           0.00  -                0.33  storm-out
tr    0.3,2   1.5,2             1.77  storm-in        1.78  storm-out        0.08  storm-out
tr    0.3,4   1.5,4             1.58  storm-in        1.57  storm-out        0.07  working
tr    0.3,6   1.5,6             1.58  storm-in        1.59  storm-out        0.07  working
tr    0.3,8   1.5,8             1.72  storm-in        1.76  storm-out        1.91  bay#2
tr    0.3,10  1.5,10            0.71  storm-in        0.65  storm-out        1.93  bay#2
