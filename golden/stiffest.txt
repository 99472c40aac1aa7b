require 3
section q diameter 48.3 wall 4 modulus 1000 mass 0
tube p q 0,0 0,4
base p 0,0
load p 0,4 down 20
tie-point p 0,4 stiffness 800
tie 0,4
