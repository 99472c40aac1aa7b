case bare
case heavy stock 1
case same stock 1 breeze 0
case windy breeze -1
require 2
section steel diameter 48.3 wall 4 modulus 210 mass 4.37
tube std steel 0.3,0 0.3,4
base std 0.3,0
load std 0.3,4 down 2
load std 0.3,4 down 18 group stock
wind std 0.3,1 0.3,4 out 0.5 group breeze
tie-point std 0.3,4 stiffness 800
tie 0.3,4
