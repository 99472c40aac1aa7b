require 2
section steel diameter 48.3 wall 4 modulus 210 mass 4.37
tube std steel 0.3,0 0.3,8 repeat 2 by 1.2,0
tube tr steel 0.3,2 1.5,2 repeat 4 by 0,2
coupler tr std stiffness 15
base std 0.3,0 repeat 2 by 1.2,0
deck tr 0.3,8 1.5,8 down 4
wind std 1.5,0 1.5,8 out 0.2
tie-point std 0.3,2 stiffness 800
tie-point std 0.3,6 stiffness 800 repeat 2 by 0,2
tie-spacing 3
