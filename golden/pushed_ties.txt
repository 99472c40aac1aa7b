require 3
section steel diameter 48.3 wall 4 modulus 210 mass 4.37
tube inner   steel 0.3,0 0.3,16
tube outer   steel 1.5,0 1.5,16
tube transom steel 0.3,2 1.5,2   repeat 8 by 0,2
coupler transom inner stiffness 15
coupler transom outer stiffness 15
coupler transom outer stiffness 2 at 1.5,6
base inner 0.3,0
base outer 1.5,0
deck transom 0.3,14 1.5,14 down 5   repeat 2 by 0,2
wind outer   1.5,0  1.5,16 out -0.2
tie-point inner 0.3,2  stiffness 800   repeat 3 by 0,2
tie-point inner 0.3,10 stiffness 800   repeat 4 by 0,2
tie 0.3,16
