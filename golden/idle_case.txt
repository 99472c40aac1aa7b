require 3
section steel diameter 48.3 wall 4 modulus 210 mass 0
tube pole steel 0,0 0,8
base pole 0,0
load pole 0,8 down 2 out 0.25 group top
tie-point pole 0,8 stiffness 1000
tie 0,8
case idle
case loaded top 1
