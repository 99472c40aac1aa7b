require 3
section steel diameter 48.3 wall 4 modulus 210 mass 0
tube p steel 0,0 0,4
base p 0,0 stiffness 20
load p 0,4 down 2
tie-point p 0,4 stiffness 0.937785
tie-point p 0,3 stiffness 2.191489
tie-point p 0,3.5 stiffness 800
tie 0,3.5
