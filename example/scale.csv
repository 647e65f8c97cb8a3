grade,from
V0,-3
V1,-2
V2,-1.25
V3,-0.5
V4,0.5
V5,1.25
V6+,2
