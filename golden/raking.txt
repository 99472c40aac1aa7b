require 3
section steel diameter 48.3 wall 4 modulus 210 mass 4.37
tube standard steel 0.3,0 0.8,100 repeat 4 by 1.2,0
tube transom steel 0.31,2 3.91,2 repeat 50 by 0.01,2
coupler transom standard stiffness 15
base standard 0.3,0 repeat 4 by 1.2,0
deck transom 0.8,100 4.4,100 down 5
tie-point standard 0.31,2 stiffness 800 repeat 50 by 0.01,2
