#a comment
require 3
section steel diameter 48.3 wall 4 modulus 210 mass 4.37
tube std steel 0.3,0 0.3,10 repeat 2 by 1.2,0
tube tr steel 0.3,2 1.5,2 repeat 5 by 0,2
coupler tr std stiffness 15	# right-angle#couplers
base std 0.3,0 repeat 2 by 1.2,0
deck tr 0.3,2 1.5,2 down 0.4 repeat 5 by 0,2
deck tr 0.3,8 1.5,8 down 4 group work repeat 2 by 0,2
load std 1.5,4 down 12 group bricks
wind std 1.5,0 1.5,10 out 0.8 group gale
tie-point std 0.3,2 stiffness 800 repeat 5 by 0,2
case working work 1 gale 0.25
case loading bricks 1 work 0.5 require 4
case storm-out work 0.25 gale 1 require 2
case storm-in work 0.25 gale -1 require 2
case bay#2 work 3 bricks 2 #the loading bay
