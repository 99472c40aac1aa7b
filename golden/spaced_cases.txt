require 3.5
section steel diameter 48.3 wall 4 modulus 210 mass 4.37
tube std steel 0.3,0 0.3,10 repeat 2 by 1.2,0
tube tr steel 0.3,2 1.5,2 repeat 5 by 0,2
coupler tr std stiffness 15
base std 0.3,0 repeat 2 by 1.2,0
deck tr 0.3,10 1.5,10 down 4 group work
wind std 1.5,0 1.5,10 out 0.5 group gale
tie-point std 0.3,2 stiffness 800 repeat 5 by 0,2
case working work 1 gale 0.25
case storm-in work 0.25 gale -1 require 2
tie-spacing 4
