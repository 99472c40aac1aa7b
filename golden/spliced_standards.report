FAILS with 0 ties: the buckling factor is 1.601, and 3 is required.
There's no tie that could go missing.
No permitted point is left for another tie.

The buckled shape, exaggerated, with the wall on the left:
|      ⢸⠉⠉⠉⠉⠉⠉⠉⠉⠉⠉⠉⠉⢹⠁
|      ⡜            ⢸
|      ⡇            ⡜
|     ⢠⠃            ⡇
|     ⢸            ⢰⠁
|     ⡮⠤⠤⠤⠤⠤⠤⠤⠤⠤⠤⠤⠤⡼
|    ⢀⠇            ⡇
|    ⢸            ⢸
|    ⡇            ⡜
|   ⢠⠃           ⢠⠃
|   ⡎            ⡸
|   ⠁            ⠁

Tube  From   To     Compression kN  Moment kNm
std   0.3,0  0.3,2            2.40        0.01
std   1.5,0  1.5,2            2.40        0.01
std   0.3,2  0.3,4            2.40        0.09
std   1.5,2  1.5,4            2.40        0.09
tr    0.3,2  1.5,2           -0.06        0.00
tr    0.3,4  1.5,4            0.05        0.63
