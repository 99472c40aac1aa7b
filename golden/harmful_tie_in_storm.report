FAILS with 2 ties: the buckling factor is 5.795, and 8 is required in case calm.
Not tolerant of a missing tie: without the tie at 0.3,2.7 the factor is 0.917 in case storm.
With every permitted point tied, the factor would be 1.969 in case storm.
Warning: these results need the base at 1.1,0 to be held down against 1.58 kN in case storm.
Warning: without the tie at 0.3,10.8, the base at 0.3,0 has to be held down against 19.27 kN in case storm.
Warning: without the tie at 0.3,2.7, the base at 1.1,0 has to be held down against 13.94 kN in case storm.

Case   Factor  Required
calm    5.795         8  FAILS
storm   2.270         3  FAILS

Case calm. The buckled shape, exaggerated, with the wall on the left:
|        ⢸
|===⢠⠤⠤⠤⠤⢼    tie at 0.3,10.8
|   ⢸    ⢸
|   ⢸    ⡇
|   ⡇    ⡇
|   ⡧⠤⠤⠤⢤⡇
|   ⡇  ⢠⢪⠃
|   ⡇ ⡠⠊⢸
|   ⡇⡰⠁ ⢸
|   ⡷⠥⠤⠤⠬⡆
|   ⡇    ⢣
|   ⢱    ⠘⡄
|   ⠈⡆    ⢣
|====⠘⣄⣀⣀⣀⣸   tie at 0.3,2.7
|     ⠑⡄   ⡇
|      ⢸  ⢰⠁
|      ⡎  ⡜
|   ⢀⠔⠉  ⢰⠁

Tie added at    Factor  Case
(as described)   0.925  calm
0.3,2.7          1.819  storm
0.3,10.8         5.795  calm

Tie at           Leaning pull kN  Case   Leaning push kN  Case  Factor without it  Case
0.3,10.8  added             3.10  storm             0.02  calm              1.819  storm
0.3,2.7   added             3.18  storm             0.02  calm              0.917  storm

Tube  From      To        Compression kN  Case   Tension kN  Case   Moment kNm  Case
std   0.3,0     0.3,2.7             8.92  storm        0.00  -            0.11  storm
std   0.3,2.7   0.3,5.4             8.95  storm        0.00  -            0.59  storm
std   0.3,5.4   0.3,8.1             6.74  storm        0.00  -            0.51  storm
std   0.3,8.1   0.3,10.8            3.25  storm        0.00  -            1.23  storm
std   1.1,0     1.1,2.7             3.91  calm         1.70  storm        0.47  storm
std   1.1,2.7   1.1,5.4             2.16  calm         5.12  storm        1.23  storm
std   1.1,5.4   1.1,8.1             2.02  calm         6.53  storm        1.34  storm
std   1.1,8.1   1.1,10.8            0.18  calm         3.12  storm        1.92  storm
std   1.1,10.8  1.1,11.8            0.04  calm         0.00  -            0.00  -
tr    0.3,2.7   1.1,2.7             0.00  -            2.53  storm        0.76  storm
tr    0.3,5.4   1.1,5.4             0.01  calm         1.26  storm        0.57  storm
tr    0.3,8.1   1.1,8.1             0.00  -            0.98  storm        0.74  storm
tr    0.3,10.8  1.1,10.8            0.01  calm         2.08  storm        1.50  storm
br    0.3,5.4   1.1,8.1             3.57  storm        0.09  calm         0.01  calm
