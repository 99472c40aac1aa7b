require 4
section steel diameter 48.3 wall 4 modulus 210 mass 4.37
section alu diameter 48.3 wall 4.5 modulus 70 mass 1.67
tube std alu 0.3,0 0.3,10.8
base std 0.3,0
tube std steel 1.1,0 1.1,11.8
base std 1.1,0
tube tr steel 0.3,2.7 1.1,2.7 repeat 4 by 0,2.7
coupler tr std stiffness 15
tube br steel 0.3,5.4 1.1,8.1
coupler br std stiffness 0
deck tr 0.3,8.1 1.1,8.1 down 4
deck tr 0.3,2.7 1.1,2.7 down 4
wind std 1.1,0 1.1,10.8 out 0.6
tie-point std 0.3,2.7 stiffness 20
tie-point std 0.3,8.1 stiffness 20
tie-point std 0.3,10.8 stiffness 5000
tie-point std 0.3,5.4 stiffness 20
tie 0.3,2.7 repeat 3 by 0,2.7
tie-spacing 2.7
