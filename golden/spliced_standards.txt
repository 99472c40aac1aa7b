require 3
section steel diameter 48.3 wall 4 modulus 210 mass 0
tube std steel 0.3,0 0.3,2 repeat 2 by 0,2 repeat 2 by 1.2,0
tube tr steel 0.3,2 1.5,2 repeat 2 by 0,2
base std 0.3,0 repeat 2 by 1.2,0
deck tr 0.3,4 1.5,4 down 4
coupler std tr stiffness 3 at 1.5,2
coupler tr std stiffness 15
coupler std std stiffness 40
