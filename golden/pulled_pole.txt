require 3
section steel diameter 48.3 wall 4 modulus 210 mass 0
tube pole steel 0,0 0,3
base pole 0,0 stiffness 20
load pole 0,3 down -2
tie-point pole 0,3 stiffness 800
