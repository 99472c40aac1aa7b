require 3
section q diameter 48.3 wall 4 modulus 210 mass 4.37
tube s q 0.3,0 0.3,8 repeat 2 by 1.2,0
tube t q 0.3,2 1.5,2 repeat 4 by 0,2
coupler t s stiffness 15
base s 0.3,0 repeat 2 by 1.2,0
deck t 0.3,8 1.5,8 down 5
wind s 1.5,0 1.5,8 out 0.8
tie-point s 0.3,4 stiffness 800 repeat 2 by 1.2,0
