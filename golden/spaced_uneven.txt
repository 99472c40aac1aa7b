tie-spacing 2.7
require 2
section steel diameter 48.3 wall 4 modulus 210 mass 4.37
tube std steel 0.3,1.3 0.3,6.4
tube std steel 1.5,1 1.5,7.4
tube tr steel 0.3,3.7 1.5,3.7 repeat 2 by 0,2.7
coupler tr std stiffness 15
base std 0.3,1.3
base std 1.5,1
deck tr 0.3,6.4 1.5,6.4 down 1
tie-point std 1.5,3.7 stiffness 800
tie-point std 0.3,3.7 stiffness 800 repeat 2 by 0,2.7
