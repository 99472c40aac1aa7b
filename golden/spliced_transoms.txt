require 3
section steel diameter 48.3 wall 4 modulus 210 mass 4.37
tube std steel 0.3,0 0.3,2 repeat 3 by 1.2,0
tube tr steel 0.3,2 1.5,2 repeat 2 by 1.2,0
coupler std tr stiffness 15
base std 0.3,0 stiffness 20 repeat 3 by 1.2,0
load std 0.3,2 down 12 repeat 3 by 1.2,0
tie-point std 0.3,2 stiffness 800
coupler tr tr stiffness 5
