require 2
section steel diameter 48.3 wall 4 modulus 210 mass 0
lean 1 in 50
tube pole steel 0,0 0,4
base pole 0,0
load pole 0,4 down 1.5 out 0.01
tie-point pole 0,4 stiffness 1
tie 0,4
