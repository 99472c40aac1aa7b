require 7
section steel diameter 48.3 wall 4 modulus 210 mass 4.37
tube std steel 0.3,0 0.3,12 repeat 2 by 1.2,0
tube tr steel 0.3,2 1.5,2 repeat 6 by 0,2
coupler tr std stiffness 15
base std 0.3,0 repeat 2 by 1.2,0
deck tr 0.3,12 1.5,12 down 4
wind std 1.5,0 1.5,12 out 0.2
tie-point std 0.3,2 stiffness 800 repeat 6 by 0,2
tie 0.3,6
tie-spacing 4
