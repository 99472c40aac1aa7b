PASSES with 0 ties: the buckling factor is unlimited, and 3 is required.
There's no tie that could go missing.
Warning: these results need the base at 0,0 to be held down against 2.00 kN.

Nothing is in compression, so the frame doesn't buckle:
|   ⡇
|   ⡇
|   ⡇
|   ⡇
|   ⡇
|   ⡇
|   ⡇
|   ⡇
|   ⡇
|   ⡇
|   ⡇
|   ⡇

Tube  From  To   Compression kN  Moment kNm
pole  0,0   0,3           -2.00        0.00
