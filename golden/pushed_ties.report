PASSES with 4 ties: the buckling factor is 3.761, and 3 is required.
Not tolerant of a missing tie: without the tie at 0.3,16 the factor is 1.683.

The buckled shape, exaggerated, with the wall on the left:
|====⠸⡉⠉⠉⠉⠉⠉⠙⡄    tie at 0.3,16
|     ⠱⡀     ⠘⡄
|      ⢣      ⠱⡀
|      ⠈⡏⠉⠉⠉⠉⠉⠉⢇
|       ⢱      ⢸
|       ⡜      ⢸
|      ⢠⠋⠉⠉⠉⠉⠉⢉⠇
|     ⢀⠎      ⡜
|    ⢀⠎      ⡜
|===⢀⠎⠉⠉⠉⠉⠉⠉⡝     tie at 0.3,10
|   ⡸      ⢰⠁
|   ⡇      ⡎
|   ⡏⠉⠉⠉⠉⠉⠉⢱
|   ⢸      ⠸⡀
|    ⡇      ⢣
|====⢸⠉⠉⠉⠉⠉⠉⢹     tie at 0.3,6
|    ⢸       ⡇
|    ⢸      ⢰⠁
|====⡜⠉⠉⠉⠉⠉⠉⢹     tie at 0.3,4
|    ⡇      ⡇
|   ⢸       ⡇
|   ⢸⠉⠉⠉⠉⠉⠉⠉⡇
|   ⠘⡄      ⡇
|    ⡇      ⢣
|    ⠈      ⠈

Tie added at    Factor
(as described)   0.987
0.3,4            1.657
0.3,10           2.586
0.3,6            3.761

Tie at          Pull kN  Leaning pull kN  Leaning push kN  Factor without it
0.3,16  fitted    -0.54             0.00             0.60              1.683
0.3,10  added     -1.16             0.00             1.20              2.343
0.3,6   added     -0.43             0.00             0.36              2.586
0.3,4   added     -0.74             0.00             0.82              2.089

Tube     From    To      Compression kN  Moment kNm
inner    0.3,0   0.3,2             6.73        0.17
inner    0.3,2   0.3,4             6.63        0.17
inner    0.3,4   0.3,6             6.57        0.09
inner    0.3,6   0.3,8             6.44        0.08
inner    0.3,8   0.3,10            6.35        0.21
inner    0.3,10  0.3,12            6.15        0.26
inner    0.3,12  0.3,14            5.91        0.23
inner    0.3,14  0.3,16            2.90        0.15
outer    1.5,0   1.5,2             7.05        0.14
outer    1.5,2   1.5,4             6.93        0.18
outer    1.5,4   1.5,6             6.77        0.15
outer    1.5,6   1.5,8             6.67        0.09
outer    1.5,8   1.5,10            6.54        0.28
outer    1.5,10  1.5,12            6.52        0.33
outer    1.5,12  1.5,14            6.54        0.17
outer    1.5,14  1.5,16            3.33        0.26
transom  0.3,2   1.5,2             0.23        0.01
transom  0.3,4   1.5,4             0.56        0.03
transom  0.3,6   1.5,6             0.42        0.01
transom  0.3,8   1.5,8             0.20        0.01
transom  0.3,10  1.5,10            0.79        0.05
transom  0.3,12  1.5,12            0.16        0.08
transom  0.3,14  1.5,14            0.14        0.78
transom  0.3,16  1.5,16            0.46        0.78
