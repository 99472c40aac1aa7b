PASSES with 30 ties: the buckling factor is 3.067, and 3 is required.
Not tolerant of a missing tie: without the tie at 0.8,100 the factor is 1.786.

The buckled shape, exaggerated, with the wall on the left:
|=====⢠⠋⠉⠉⠉⠉⠉⢉⠏⠉⠉⠉⠉⠉⠉⡝⠉⠉⠉⠉⠉⠉⡹     tie at 0.8,100
|     ⡎      ⡜      ⡸      ⢠⠃
|    ⡸      ⢰⠁     ⢠⠃      ⡇
|    ⡏⠉⠉⠉⠉⠉⠉⡏⠉⠉⠉⠉⠉⠉⡹⠉⠉⠉⠉⠉⠉⢹
|   ⢸       ⡇      ⡇      ⡸
|   ⢸       ⡇      ⡇      ⢣
|    ⡏⠉⠉⠉⠉⠉⠉⢏⠉⠉⠉⠉⠉⠉⢹⠉⠉⠉⠉⠉⠉⢹
|    ⠸⡀     ⠘⡄     ⠈⡆      ⢇
|     ⢣      ⠱⡀     ⠘⡄     ⠈⡆
|======⢫⠉⠉⠉⠉⠉⠉⢹⠉⠉⠉⠉⠉⠉⠹⡉⠉⠉⠉⠉⠉⠙⡄    tie at 0.77,94
|       ⢇      ⢣      ⠱⡀     ⠘⡄
|       ⠈⡆      ⢣      ⢱      ⠸⡀
|        ⢸⠉⠉⠉⠉⠉⠉⠙⡍⠉⠉⠉⠉⠉⠉⡏⠉⠉⠉⠉⠉⠉⡇
|        ⢸       ⡇      ⡇      ⢸
|        ⢸      ⢀⠇      ⡇      ⡜
|        ⡎⠉⠉⠉⠉⠉⠉⡹⠉⠉⠉⠉⠉⠉⢹⠉⠉⠉⠉⠉⠉⢩⠃
|       ⡜      ⡰⠁     ⢠⠃     ⢀⠎
|      ⡜      ⡰⠁     ⢠⠃     ⢀⠎
|=====⡜⠉⠉⠉⠉⠉⠉⡹⠉⠉⠉⠉⠉⠉⢩⠋⠉⠉⠉⠉⠉⢉⠏     tie at 0.74,88
|    ⡜      ⡰⠁     ⢠⠃     ⢀⠎
|   ⢰⠁     ⢠⠃     ⢀⠇      ⡎
|   ⡏⠉⠉⠉⠉⠉⠉⡹⠉⠉⠉⠉⠉⠉⢹⠉⠉⠉⠉⠉⠉⢹⠁
|   ⡇      ⡇      ⢸      ⢸
|   ⢣      ⢸      ⠸⡀     ⠈⡆
|   ⠘⡍⠉⠉⠉⠉⠉⠉⡏⠉⠉⠉⠉⠉⠉⢏⠉⠉⠉⠉⠉⠉⢣
|    ⢱      ⠸⡀     ⠘⡄     ⠈⡆
|     ⢇      ⢣      ⢱      ⠘⡄
|=====⠸⡉⠉⠉⠉⠉⠉⠉⡏⠉⠉⠉⠉⠉⠉⡏⠉⠉⠉⠉⠉⠉⢣     tie at 0.71,82
|      ⡇      ⢇      ⢸      ⢸
|      ⡇      ⢸      ⢸      ⠈⡆
|      ⡏⠉⠉⠉⠉⠉⠉⡹⠉⠉⠉⠉⠉⠉⢹⠉⠉⠉⠉⠉⠉⢹⠁
|      ⡇      ⡇      ⡜      ⢸
|     ⢸      ⢠⠃      ⡇      ⡎
|=====⡸⠉⠉⠉⠉⠉⠉⢹⠉⠉⠉⠉⠉⠉⢹⠉⠉⠉⠉⠉⠉⠉⡇     tie at 0.69,78
|     ⡇      ⢸      ⢸      ⢰⠁
|     ⡇      ⡇      ⢸      ⢸
|     ⡏⠉⠉⠉⠉⠉⠉⡏⠉⠉⠉⠉⠉⠉⢹⠉⠉⠉⠉⠉⠉⢹
|     ⡇      ⢱      ⢸      ⢸
|     ⡇      ⢸      ⢸      ⠈⡆
|=====⢹⠉⠉⠉⠉⠉⠉⢹⠉⠉⠉⠉⠉⠉⢹⠉⠉⠉⠉⠉⠉⠉⡇     tie at 0.67,74
|     ⢸      ⢸      ⢸       ⡇
|     ⢸      ⢸      ⢸       ⡇
|     ⢸⠉⠉⠉⠉⠉⠉⢹⠉⠉⠉⠉⠉⠉⢹⠉⠉⠉⠉⠉⠉⠉⡇
|     ⡜      ⢸      ⢸       ⡇
|     ⡇      ⢸      ⢸      ⢀⠇
|=====⡏⠉⠉⠉⠉⠉⠉⢹⠉⠉⠉⠉⠉⠉⢹⠉⠉⠉⠉⠉⠉⢹      tie at 0.65,70
|     ⡇      ⡸      ⢸      ⢸
|     ⡇      ⡇      ⢸      ⢸
|     ⡏⠉⠉⠉⠉⠉⠉⡏⠉⠉⠉⠉⠉⠉⢹⠉⠉⠉⠉⠉⠉⢹
|     ⡇      ⡇      ⢸      ⢸
|     ⡇      ⡇      ⢸      ⢸
|=====⡏⠉⠉⠉⠉⠉⠉⡏⠉⠉⠉⠉⠉⠉⢹⠉⠉⠉⠉⠉⠉⢹      tie at 0.63,66
|     ⡇      ⡇      ⢸      ⢸
|     ⡇      ⡇      ⢸      ⢸
|=====⡏⠉⠉⠉⠉⠉⠉⡏⠉⠉⠉⠉⠉⠉⢹⠉⠉⠉⠉⠉⠉⢹      tie at 0.62,64
|     ⡇      ⡇      ⢸      ⢸
|     ⡇      ⡇      ⢸      ⢸
|     ⡏⠉⠉⠉⠉⠉⠉⡏⠉⠉⠉⠉⠉⠉⢹⠉⠉⠉⠉⠉⠉⢹
|     ⡇      ⡇      ⡸      ⢸
|     ⡇      ⡇      ⡇      ⢸
|=====⡏⠉⠉⠉⠉⠉⠉⡏⠉⠉⠉⠉⠉⠉⡏⠉⠉⠉⠉⠉⠉⢹      tie at 0.6,60
|     ⡇      ⡇      ⡇      ⢸
|     ⡇      ⡇      ⡇      ⢸
|     ⡏⠉⠉⠉⠉⠉⠉⡏⠉⠉⠉⠉⠉⠉⡏⠉⠉⠉⠉⠉⠉⢹
|    ⢸       ⡇      ⡇      ⢸
|    ⢸       ⡇      ⡇      ⢸
|====⢸⠉⠉⠉⠉⠉⠉⠉⡏⠉⠉⠉⠉⠉⠉⡏⠉⠉⠉⠉⠉⠉⢹      tie at 0.58,56
|    ⢸       ⡇      ⡇      ⢸
|    ⢸       ⡇      ⡇      ⢸
|    ⢸⠉⠉⠉⠉⠉⠉⠉⡏⠉⠉⠉⠉⠉⠉⡏⠉⠉⠉⠉⠉⠉⡇
|    ⢸       ⡇      ⡇      ⡇
|    ⢸       ⡇      ⡇      ⡇
|====⢸⠉⠉⠉⠉⠉⠉⠉⡏⠉⠉⠉⠉⠉⠉⡏⠉⠉⠉⠉⠉⠉⡇      tie at 0.56,52
|    ⢸       ⡇      ⡇      ⡇
|    ⢸      ⢸       ⡇      ⡇
|====⢸⠉⠉⠉⠉⠉⠉⢹⠉⠉⠉⠉⠉⠉⠉⡏⠉⠉⠉⠉⠉⠉⡇      tie at 0.55,50
|    ⢸      ⢸       ⡇      ⡇
|    ⢸      ⢸       ⡇      ⡇
|    ⢸⠉⠉⠉⠉⠉⠉⢹⠉⠉⠉⠉⠉⠉⠉⡏⠉⠉⠉⠉⠉⠉⡇
|    ⢸      ⢸       ⡇      ⡇
|    ⢸      ⢸       ⡇      ⡇
|====⢸⠉⠉⠉⠉⠉⠉⢹⠉⠉⠉⠉⠉⠉⠉⡏⠉⠉⠉⠉⠉⠉⡇      tie at 0.53,46
|    ⢸      ⢸       ⡇      ⡇
|    ⢸      ⢸       ⡇      ⡇
|====⢸⠉⠉⠉⠉⠉⠉⢹⠉⠉⠉⠉⠉⠉⢹⠉⠉⠉⠉⠉⠉⠉⡇      tie at 0.52,44
|    ⢸      ⢸      ⢸       ⡇
|    ⢸      ⢸      ⢸       ⡇
|====⢸⠉⠉⠉⠉⠉⠉⢹⠉⠉⠉⠉⠉⠉⢹⠉⠉⠉⠉⠉⠉⠉⡇      tie at 0.51,42
|    ⢸      ⢸      ⢸       ⡇
|    ⡇      ⢸      ⢸       ⡇
|====⡏⠉⠉⠉⠉⠉⠉⢹⠉⠉⠉⠉⠉⠉⢹⠉⠉⠉⠉⠉⠉⠉⡇      tie at 0.5,40
|    ⡇      ⢸      ⢸       ⡇
|    ⡇      ⢸      ⢸       ⡇
|    ⡏⠉⠉⠉⠉⠉⠉⢹⠉⠉⠉⠉⠉⠉⢹⠉⠉⠉⠉⠉⠉⠉⡇
|    ⡇      ⢸      ⢸      ⢸
|    ⡇      ⢸      ⢸      ⢸
|====⡏⠉⠉⠉⠉⠉⠉⢹⠉⠉⠉⠉⠉⠉⢹⠉⠉⠉⠉⠉⠉⢹       tie at 0.48,36
|    ⡇      ⢸      ⢸      ⢸
|    ⡇      ⢸      ⢸      ⢸
|    ⡏⠉⠉⠉⠉⠉⠉⡏⠉⠉⠉⠉⠉⠉⢹⠉⠉⠉⠉⠉⠉⢹
|    ⡇      ⡇      ⢸      ⢸
|    ⡇      ⡇      ⢸      ⢸
|====⡏⠉⠉⠉⠉⠉⠉⡏⠉⠉⠉⠉⠉⠉⢹⠉⠉⠉⠉⠉⠉⢹       tie at 0.46,32
|    ⡇      ⡇      ⢸      ⢸
|    ⡇      ⡇      ⢸      ⢸
|====⡏⠉⠉⠉⠉⠉⠉⡏⠉⠉⠉⠉⠉⠉⢹⠉⠉⠉⠉⠉⠉⢹       tie at 0.45,30
|    ⡇      ⡇      ⢸      ⢸
|    ⡇      ⡇      ⢸      ⢸
|====⡏⠉⠉⠉⠉⠉⠉⡏⠉⠉⠉⠉⠉⠉⢹⠉⠉⠉⠉⠉⠉⢹       tie at 0.44,28
|    ⡇      ⡇      ⡇      ⢸
|    ⡇      ⡇      ⡇      ⢸
|    ⡏⠉⠉⠉⠉⠉⠉⡏⠉⠉⠉⠉⠉⠉⡏⠉⠉⠉⠉⠉⠉⢹
|    ⡇      ⡇      ⡇      ⢸
|    ⡇      ⡇      ⡇      ⢸
|===⢸⠉⠉⠉⠉⠉⠉⠉⡏⠉⠉⠉⠉⠉⠉⡏⠉⠉⠉⠉⠉⠉⢹       tie at 0.42,24
|   ⢸       ⡇      ⡇      ⢸
|   ⢸       ⡇      ⡇      ⢸
|===⢸⠉⠉⠉⠉⠉⠉⠉⡏⠉⠉⠉⠉⠉⠉⡏⠉⠉⠉⠉⠉⠉⢹       tie at 0.41,22
|   ⢸       ⡇      ⡇      ⢸
|   ⢸       ⡇      ⡇      ⡇
|===⢸⠉⠉⠉⠉⠉⠉⠉⡏⠉⠉⠉⠉⠉⠉⡏⠉⠉⠉⠉⠉⠉⡇       tie at 0.4,20
|   ⢸       ⡇      ⡇      ⡇
|   ⢸       ⡇      ⡇      ⡇
|   ⢸⠉⠉⠉⠉⠉⠉⠉⡏⠉⠉⠉⠉⠉⠉⡏⠉⠉⠉⠉⠉⠉⡇
|   ⢸      ⢸       ⡇      ⡇
|   ⢸      ⢸       ⡇      ⡇
|===⢸⠉⠉⠉⠉⠉⠉⢹⠉⠉⠉⠉⠉⠉⠉⡏⠉⠉⠉⠉⠉⠉⡇       tie at 0.38,16
|   ⢸      ⢸       ⡇      ⡇
|   ⢸      ⢸       ⡇      ⡇
|   ⢸⠉⠉⠉⠉⠉⠉⢹⠉⠉⠉⠉⠉⠉⠉⡏⠉⠉⠉⠉⠉⠉⡇
|   ⢸      ⢸       ⡇      ⡇
|   ⢸      ⢸       ⡇      ⡇
|===⢸⠉⠉⠉⠉⠉⠉⢹⠉⠉⠉⠉⠉⠉⠉⡏⠉⠉⠉⠉⠉⠉⡇       tie at 0.36,12
|   ⢸      ⢸       ⡇      ⡇
|   ⢸      ⢸      ⢸       ⡇
|===⢸⠉⠉⠉⠉⠉⠉⢹⠉⠉⠉⠉⠉⠉⢹⠉⠉⠉⠉⠉⠉⠉⡇       tie at 0.35,10
|   ⢸      ⢸      ⢸       ⡇
|   ⢸      ⢸      ⢸       ⡇
|===⢸⠉⠉⠉⠉⠉⠉⢹⠉⠉⠉⠉⠉⠉⢹⠉⠉⠉⠉⠉⠉⠉⡇       tie at 0.34,8
|   ⡇      ⢸      ⢸       ⡇
|   ⡇      ⢸      ⢸       ⡇
|   ⡏⠉⠉⠉⠉⠉⠉⢹⠉⠉⠉⠉⠉⠉⢹⠉⠉⠉⠉⠉⠉⠉⡇
|   ⡇      ⢸      ⢸       ⡇
|   ⡇      ⢸      ⢸       ⡇
|===⡏⠉⠉⠉⠉⠉⠉⢹⠉⠉⠉⠉⠉⠉⢹⠉⠉⠉⠉⠉⠉⢹        tie at 0.32,4
|   ⡇      ⢸      ⢸      ⢸
|   ⡇      ⢸      ⢸      ⢸
|===⡏⠉⠉⠉⠉⠉⠉⢹⠉⠉⠉⠉⠉⠉⢹⠉⠉⠉⠉⠉⠉⢹        tie at 0.31,2
|   ⡇      ⢸      ⢸      ⢸
|   ⡇      ⡇      ⢸      ⢸
|   ⠁      ⠁      ⠈      ⠈

Tie added at    Factor
(as described)   0.486
0.34,8           0.676
0.46,32          0.744
0.45,30          0.794
0.38,16          0.796
0.6,60           0.915
0.48,36          0.926
0.32,4           0.938
0.62,64          1.022
0.58,56          1.038
0.8,100          1.065
0.44,28          1.089
0.53,46          1.149
0.41,22          1.218
0.69,78          1.377
0.63,66          1.394
0.51,42          1.425
0.74,88          1.457
0.36,12          1.661
0.65,70          1.757
0.55,50          1.811
0.77,94          1.915
0.4,20           1.997
0.71,82          2.206
0.31,2           2.455
0.52,44          2.606
0.67,74          2.693
0.35,10          2.753
0.5,40           2.783
0.56,52          2.838
0.42,24          3.067

Tie at          Pull kN  Leaning pull kN  Leaning push kN  Factor without it
0.8,100  added     0.09             0.19             0.00              1.786
0.77,94  added     0.01             0.02             0.00              2.099
0.74,88  added     0.01             0.01             0.00              2.117
0.71,82  added     0.01             0.01             0.00              2.266
0.69,78  added     0.00             0.01             0.00              2.480
0.67,74  added     0.01             0.01             0.00              2.606
0.65,70  added     0.01             0.01             0.00              2.709
0.63,66  added     0.00             0.01             0.00              3.034
0.62,64  added     0.00             0.01             0.00              2.961
0.6,60   added     0.01             0.01             0.00              2.472
0.58,56  added     0.01             0.01             0.00              2.416
0.56,52  added     0.00             0.01             0.00              2.783
0.55,50  added     0.00             0.01             0.00              2.930
0.53,46  added     0.00             0.01             0.00              3.067
0.52,44  added     0.00             0.00             0.00              3.067
0.51,42  added     0.00             0.00             0.00              3.067
0.5,40   added     0.00             0.01             0.00              2.753
0.48,36  added     0.01             0.01             0.00              2.221
0.46,32  added     0.00             0.01             0.00              2.670
0.45,30  added     0.00             0.00             0.00              3.067
0.44,28  added     0.00             0.01             0.00              2.886
0.42,24  added     0.00             0.01             0.00              2.838
0.41,22  added     0.00             0.00             0.00              2.845
0.4,20   added     0.00             0.01             0.00              2.395
0.38,16  added     0.01             0.01             0.00              1.938
0.36,12  added     0.00             0.01             0.00              2.335
0.35,10  added     0.00             0.00             0.00              2.705
0.34,8   added     0.00             0.01             0.00              2.540
0.32,4   added     0.00             0.01             0.00              2.504
0.31,2   added     0.00             0.00             0.00              2.310

Tube      From     To       Compression kN  Moment kNm
standard  0.3,0    0.31,2             9.58        0.00
standard  0.31,2   0.32,4             9.47        0.00
standard  0.32,4   0.33,6             9.36        0.00
standard  0.33,6   0.34,8             9.25        0.00
standard  0.34,8   0.35,10            9.13        0.00
standard  0.35,10  0.36,12            9.02        0.00
standard  0.36,12  0.37,14            8.91        0.00
standard  0.37,14  0.38,16            8.79        0.00
standard  0.38,16  0.39,18            8.67        0.00
standard  0.39,18  0.4,20             8.55        0.00
standard  0.4,20   0.41,22            8.43        0.00
standard  0.41,22  0.42,24            8.31        0.00
standard  0.42,24  0.43,26            8.19        0.00
standard  0.43,26  0.44,28            8.06        0.00
standard  0.44,28  0.45,30            7.94        0.00
standard  0.45,30  0.46,32            7.81        0.00
standard  0.46,32  0.47,34            7.69        0.00
standard  0.47,34  0.48,36            7.56        0.00
standard  0.48,36  0.49,38            7.43        0.00
standard  0.49,38  0.5,40             7.29        0.00
standard  0.5,40   0.51,42            7.16        0.00
standard  0.51,42  0.52,44            7.03        0.01
standard  0.52,44  0.53,46            6.89        0.01
standard  0.53,46  0.54,48            6.76        0.01
standard  0.54,48  0.55,50            6.62        0.01
standard  0.55,50  0.56,52            6.48        0.01
standard  0.56,52  0.57,54            6.34        0.01
standard  0.57,54  0.58,56            6.19        0.01
standard  0.58,56  0.59,58            6.05        0.01
standard  0.59,58  0.6,60             5.91        0.01
standard  0.6,60   0.61,62            5.76        0.01
standard  0.61,62  0.62,64            5.61        0.01
standard  0.62,64  0.63,66            5.46        0.01
standard  0.63,66  0.64,68            5.31        0.01
standard  0.64,68  0.65,70            5.16        0.01
standard  0.65,70  0.66,72            5.00        0.01
standard  0.66,72  0.67,74            4.85        0.01
standard  0.67,74  0.68,76            4.69        0.01
standard  0.68,76  0.69,78            4.53        0.01
standard  0.69,78  0.7,80             4.37        0.01
standard  0.7,80   0.71,82            4.21        0.01
standard  0.71,82  0.72,84            4.04        0.01
standard  0.72,84  0.73,86            3.87        0.01
standard  0.73,86  0.74,88            3.70        0.01
standard  0.74,88  0.75,90            3.53        0.01
standard  0.75,90  0.76,92            3.36        0.01
standard  0.76,92  0.77,94            3.19        0.01
standard  0.77,94  0.78,96            3.01        0.02
standard  0.78,96  0.79,98            2.83        0.01
standard  0.79,98  0.8,100            2.64        0.10
standard  1.5,0    1.51,2            11.86        0.00
standard  1.51,2   1.52,4            11.72        0.00
standard  1.52,4   1.53,6            11.58        0.00
standard  1.53,6   1.54,8            11.44        0.00
standard  1.54,8   1.55,10           11.30        0.00
standard  1.55,10  1.56,12           11.17        0.00
standard  1.56,12  1.57,14           11.03        0.00
standard  1.57,14  1.58,16           10.90        0.00
standard  1.58,16  1.59,18           10.77        0.00
standard  1.59,18  1.6,20            10.64        0.00
standard  1.6,20   1.61,22           10.51        0.00
standard  1.61,22  1.62,24           10.39        0.00
standard  1.62,24  1.63,26           10.26        0.00
standard  1.63,26  1.64,28           10.13        0.00
standard  1.64,28  1.65,30           10.01        0.00
standard  1.65,30  1.66,32            9.89        0.00
standard  1.66,32  1.67,34            9.77        0.00
standard  1.67,34  1.68,36            9.65        0.00
standard  1.68,36  1.69,38            9.53        0.00
standard  1.69,38  1.7,40             9.41        0.00
standard  1.7,40   1.71,42            9.30        0.00
standard  1.71,42  1.72,44            9.18        0.00
standard  1.72,44  1.73,46            9.07        0.00
standard  1.73,46  1.74,48            8.96        0.00
standard  1.74,48  1.75,50            8.85        0.00
standard  1.75,50  1.76,52            8.74        0.00
standard  1.76,52  1.77,54            8.63        0.00
standard  1.77,54  1.78,56            8.52        0.00
standard  1.78,56  1.79,58            8.42        0.00
standard  1.79,58  1.8,60             8.32        0.00
standard  1.8,60   1.81,62            8.21        0.00
standard  1.81,62  1.82,64            8.11        0.00
standard  1.82,64  1.83,66            8.01        0.00
standard  1.83,66  1.84,68            7.92        0.00
standard  1.84,68  1.85,70            7.82        0.00
standard  1.85,70  1.86,72            7.73        0.00
standard  1.86,72  1.87,74            7.63        0.01
standard  1.87,74  1.88,76            7.54        0.00
standard  1.88,76  1.89,78            7.45        0.01
standard  1.89,78  1.9,80             7.37        0.01
standard  1.9,80   1.91,82            7.28        0.01
standard  1.91,82  1.92,84            7.20        0.01
standard  1.92,84  1.93,86            7.12        0.01
standard  1.93,86  1.94,88            7.04        0.01
standard  1.94,88  1.95,90            6.96        0.01
standard  1.95,90  1.96,92            6.88        0.01
standard  1.96,92  1.97,94            6.81        0.01
standard  1.97,94  1.98,96            6.74        0.01
standard  1.98,96  1.99,98            6.67        0.01
standard  1.99,98  2,100              6.60        0.01
standard  2.7,0    2.71,2            11.86        0.00
standard  2.71,2   2.72,4            11.72        0.00
standard  2.72,4   2.73,6            11.58        0.00
standard  2.73,6   2.74,8            11.44        0.00
standard  2.74,8   2.75,10           11.30        0.00
standard  2.75,10  2.76,12           11.17        0.00
standard  2.76,12  2.77,14           11.03        0.00
standard  2.77,14  2.78,16           10.90        0.00
standard  2.78,16  2.79,18           10.77        0.00
standard  2.79,18  2.8,20            10.64        0.00
standard  2.8,20   2.81,22           10.51        0.00
standard  2.81,22  2.82,24           10.39        0.00
standard  2.82,24  2.83,26           10.26        0.00
standard  2.83,26  2.84,28           10.14        0.00
standard  2.84,28  2.85,30           10.01        0.00
standard  2.85,30  2.86,32            9.89        0.00
standard  2.86,32  2.87,34            9.77        0.00
standard  2.87,34  2.88,36            9.65        0.00
standard  2.88,36  2.89,38            9.53        0.00
standard  2.89,38  2.9,40             9.41        0.00
standard  2.9,40   2.91,42            9.30        0.00
standard  2.91,42  2.92,44            9.18        0.00
standard  2.92,44  2.93,46            9.07        0.00
standard  2.93,46  2.94,48            8.96        0.00
standard  2.94,48  2.95,50            8.85        0.00
standard  2.95,50  2.96,52            8.74        0.00
standard  2.96,52  2.97,54            8.63        0.00
standard  2.97,54  2.98,56            8.52        0.00
standard  2.98,56  2.99,58            8.42        0.00
standard  2.99,58  3,60               8.32        0.00
standard  3,60     3.01,62            8.21        0.00
standard  3.01,62  3.02,64            8.11        0.00
standard  3.02,64  3.03,66            8.01        0.00
standard  3.03,66  3.04,68            7.92        0.00
standard  3.04,68  3.05,70            7.82        0.00
standard  3.05,70  3.06,72            7.73        0.00
standard  3.06,72  3.07,74            7.63        0.00
standard  3.07,74  3.08,76            7.54        0.01
standard  3.08,76  3.09,78            7.45        0.00
standard  3.09,78  3.1,80             7.37        0.01
standard  3.1,80   3.11,82            7.28        0.01
standard  3.11,82  3.12,84            7.20        0.01
standard  3.12,84  3.13,86            7.12        0.01
standard  3.13,86  3.14,88            7.04        0.01
standard  3.14,88  3.15,90            6.96        0.01
standard  3.15,90  3.16,92            6.88        0.01
standard  3.16,92  3.17,94            6.81        0.01
standard  3.17,94  3.18,96            6.74        0.01
standard  3.18,96  3.19,98            6.67        0.01
standard  3.19,98  3.2,100            6.61        0.01
standard  3.9,0    3.91,2             9.58        0.00
standard  3.91,2   3.92,4             9.47        0.00
standard  3.92,4   3.93,6             9.36        0.00
standard  3.93,6   3.94,8             9.25        0.00
standard  3.94,8   3.95,10            9.14        0.00
standard  3.95,10  3.96,12            9.02        0.00
standard  3.96,12  3.97,14            8.91        0.00
standard  3.97,14  3.98,16            8.79        0.00
standard  3.98,16  3.99,18            8.67        0.00
standard  3.99,18  4,20               8.55        0.00
standard  4,20     4.01,22            8.43        0.00
standard  4.01,22  4.02,24            8.31        0.00
standard  4.02,24  4.03,26            8.19        0.00
standard  4.03,26  4.04,28            8.07        0.00
standard  4.04,28  4.05,30            7.94        0.00
standard  4.05,30  4.06,32            7.81        0.00
standard  4.06,32  4.07,34            7.69        0.00
standard  4.07,34  4.08,36            7.56        0.00
standard  4.08,36  4.09,38            7.43        0.00
standard  4.09,38  4.1,40             7.30        0.00
standard  4.1,40   4.11,42            7.16        0.01
standard  4.11,42  4.12,44            7.03        0.01
standard  4.12,44  4.13,46            6.89        0.01
standard  4.13,46  4.14,48            6.76        0.01
standard  4.14,48  4.15,50            6.62        0.01
standard  4.15,50  4.16,52            6.48        0.01
standard  4.16,52  4.17,54            6.34        0.01
standard  4.17,54  4.18,56            6.20        0.01
standard  4.18,56  4.19,58            6.05        0.01
standard  4.19,58  4.2,60             5.91        0.01
standard  4.2,60   4.21,62            5.76        0.01
standard  4.21,62  4.22,64            5.61        0.01
standard  4.22,64  4.23,66            5.46        0.01
standard  4.23,66  4.24,68            5.31        0.01
standard  4.24,68  4.25,70            5.16        0.01
standard  4.25,70  4.26,72            5.00        0.01
standard  4.26,72  4.27,74            4.85        0.01
standard  4.27,74  4.28,76            4.69        0.01
standard  4.28,76  4.29,78            4.53        0.01
standard  4.29,78  4.3,80             4.37        0.01
standard  4.3,80   4.31,82            4.21        0.01
standard  4.31,82  4.32,84            4.04        0.01
standard  4.32,84  4.33,86            3.87        0.01
standard  4.33,86  4.34,88            3.71        0.01
standard  4.34,88  4.35,90            3.54        0.01
standard  4.35,90  4.36,92            3.36        0.01
standard  4.36,92  4.37,94            3.19        0.01
standard  4.37,94  4.38,96            3.01        0.02
standard  4.38,96  4.39,98            2.83        0.01
standard  4.39,98  4.4,100            2.64        0.10
transom   0.31,2   1.51,2             0.00        0.00
transom   1.51,2   2.71,2             0.00        0.01
transom   2.71,2   3.91,2             0.00        0.00
transom   0.32,4   1.52,4             0.00        0.01
transom   1.52,4   2.72,4             0.00        0.00
transom   2.72,4   3.92,4             0.00        0.00
transom   0.33,6   1.53,6             0.00        0.01
transom   1.53,6   2.73,6             0.00        0.00
transom   2.73,6   3.93,6             0.00        0.01
transom   0.34,8   1.54,8             0.00        0.01
transom   1.54,8   2.74,8             0.00        0.01
transom   2.74,8   3.94,8             0.00        0.01
transom   0.35,10  1.55,10            0.00        0.01
transom   1.55,10  2.75,10            0.00        0.01
transom   2.75,10  3.95,10            0.00        0.01
transom   0.36,12  1.56,12            0.00        0.01
transom   1.56,12  2.76,12            0.00        0.01
transom   2.76,12  3.96,12            0.00        0.01
transom   0.37,14  1.57,14            0.00        0.01
transom   1.57,14  2.77,14            0.00        0.01
transom   2.77,14  3.97,14            0.00        0.01
transom   0.38,16  1.58,16            0.00        0.01
transom   1.58,16  2.78,16            0.00        0.01
transom   2.78,16  3.98,16            0.00        0.01
transom   0.39,18  1.59,18            0.00        0.01
transom   1.59,18  2.79,18            0.00        0.01
transom   2.79,18  3.99,18            0.00        0.01
transom   0.4,20   1.6,20             0.00        0.01
transom   1.6,20   2.8,20             0.00        0.01
transom   2.8,20   4,20               0.00        0.01
transom   0.41,22  1.61,22            0.00        0.01
transom   1.61,22  2.81,22            0.00        0.01
transom   2.81,22  4.01,22            0.00        0.01
transom   0.42,24  1.62,24            0.00        0.01
transom   1.62,24  2.82,24            0.00        0.01
transom   2.82,24  4.02,24            0.00        0.01
transom   0.43,26  1.63,26            0.00        0.01
transom   1.63,26  2.83,26            0.00        0.01
transom   2.83,26  4.03,26            0.00        0.01
transom   0.44,28  1.64,28            0.00        0.01
transom   1.64,28  2.84,28            0.00        0.01
transom   2.84,28  4.04,28            0.00        0.01
transom   0.45,30  1.65,30            0.00        0.01
transom   1.65,30  2.85,30            0.00        0.01
transom   2.85,30  4.05,30            0.00        0.01
transom   0.46,32  1.66,32            0.00        0.01
transom   1.66,32  2.86,32            0.00        0.02
transom   2.86,32  4.06,32            0.00        0.01
transom   0.47,34  1.67,34            0.00        0.01
transom   1.67,34  2.87,34            0.00        0.02
transom   2.87,34  4.07,34            0.00        0.01
transom   0.48,36  1.68,36            0.00        0.01
transom   1.68,36  2.88,36            0.00        0.02
transom   2.88,36  4.08,36            0.00        0.01
transom   0.49,38  1.69,38            0.00        0.02
transom   1.69,38  2.89,38            0.00        0.02
transom   2.89,38  4.09,38            0.00        0.02
transom   0.5,40   1.7,40             0.00        0.02
transom   1.7,40   2.9,40             0.00        0.02
transom   2.9,40   4.1,40             0.00        0.02
transom   0.51,42  1.71,42            0.00        0.02
transom   1.71,42  2.91,42            0.00        0.02
transom   2.91,42  4.11,42            0.00        0.02
transom   0.52,44  1.72,44            0.00        0.02
transom   1.72,44  2.92,44            0.00        0.02
transom   2.92,44  4.12,44            0.00        0.02
transom   0.53,46  1.73,46            0.00        0.02
transom   1.73,46  2.93,46            0.00        0.02
transom   2.93,46  4.13,46            0.00        0.02
transom   0.54,48  1.74,48            0.00        0.02
transom   1.74,48  2.94,48            0.00        0.02
transom   2.94,48  4.14,48            0.00        0.02
transom   0.55,50  1.75,50            0.00        0.02
transom   1.75,50  2.95,50            0.00        0.02
transom   2.95,50  4.15,50            0.00        0.02
transom   0.56,52  1.76,52            0.00        0.02
transom   1.76,52  2.96,52            0.00        0.02
transom   2.96,52  4.16,52            0.00        0.02
transom   0.57,54  1.77,54            0.00        0.02
transom   1.77,54  2.97,54            0.00        0.03
transom   2.97,54  4.17,54            0.00        0.02
transom   0.58,56  1.78,56            0.00        0.03
transom   1.78,56  2.98,56            0.00        0.03
transom   2.98,56  4.18,56            0.00        0.03
transom   0.59,58  1.79,58            0.00        0.03
transom   1.79,58  2.99,58            0.00        0.03
transom   2.99,58  4.19,58            0.00        0.03
transom   0.6,60   1.8,60             0.00        0.03
transom   1.8,60   3,60               0.00        0.03
transom   3,60     4.2,60             0.00        0.03
transom   0.61,62  1.81,62            0.00        0.03
transom   1.81,62  3.01,62            0.00        0.03
transom   3.01,62  4.21,62            0.00        0.03
transom   0.62,64  1.82,64            0.00        0.03
transom   1.82,64  3.02,64            0.00        0.03
transom   3.02,64  4.22,64            0.00        0.03
transom   0.63,66  1.83,66            0.00        0.03
transom   1.83,66  3.03,66            0.00        0.03
transom   3.03,66  4.23,66            0.00        0.03
transom   0.64,68  1.84,68            0.00        0.03
transom   1.84,68  3.04,68            0.00        0.03
transom   3.04,68  4.24,68            0.00        0.03
transom   0.65,70  1.85,70            0.00        0.03
transom   1.85,70  3.05,70            0.00        0.03
transom   3.05,70  4.25,70            0.00        0.03
transom   0.66,72  1.86,72            0.00        0.04
transom   1.86,72  3.06,72            0.00        0.03
transom   3.06,72  4.26,72            0.00        0.04
transom   0.67,74  1.87,74            0.00        0.04
transom   1.87,74  3.07,74            0.00        0.04
transom   3.07,74  4.27,74            0.00        0.04
transom   0.68,76  1.88,76            0.00        0.04
transom   1.88,76  3.08,76            0.00        0.04
transom   3.08,76  4.28,76            0.00        0.04
transom   0.69,78  1.89,78            0.00        0.04
transom   1.89,78  3.09,78            0.00        0.04
transom   3.09,78  4.29,78            0.00        0.04
transom   0.7,80   1.9,80             0.00        0.04
transom   1.9,80   3.1,80             0.00        0.04
transom   3.1,80   4.3,80             0.00        0.04
transom   0.71,82  1.91,82            0.00        0.04
transom   1.91,82  3.11,82            0.00        0.04
transom   3.11,82  4.31,82            0.00        0.04
transom   0.72,84  1.92,84            0.00        0.05
transom   1.92,84  3.12,84            0.00        0.04
transom   3.12,84  4.32,84            0.00        0.05
transom   0.73,86  1.93,86            0.00        0.05
transom   1.93,86  3.13,86            0.00        0.04
transom   3.13,86  4.33,86            0.00        0.05
transom   0.74,88  1.94,88           -0.01        0.05
transom   1.94,88  3.14,88            0.00        0.04
transom   3.14,88  4.34,88            0.00        0.05
transom   0.75,90  1.95,90            0.00        0.05
transom   1.95,90  3.15,90            0.00        0.05
transom   3.15,90  4.35,90            0.00        0.05
transom   0.76,92  1.96,92            0.00        0.05
transom   1.96,92  3.16,92            0.00        0.05
transom   3.16,92  4.36,92            0.00        0.05
transom   0.77,94  1.97,94           -0.01        0.05
transom   1.97,94  3.17,94           -0.01        0.05
transom   3.17,94  4.37,94           -0.01        0.05
transom   0.78,96  1.98,96            0.02        0.06
transom   1.98,96  3.18,96            0.01        0.05
transom   3.18,96  4.38,96            0.02        0.06
transom   0.79,98  1.99,98           -0.07        0.06
transom   1.99,98  3.19,98           -0.06        0.05
transom   3.19,98  4.39,98           -0.07        0.06
transom   0.8,100  2,100             -0.01        0.66
transom   2,100    3.2,100            0.02        0.65
transom   3.2,100  4.4,100            0.06        0.66
