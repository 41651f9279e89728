stroke,x,y,pin
L,10,10,
L,10,70,1
L,40,70,
S,90,16,
S,80,10,
S,67,12,
S,61,23,
S,67,35,
S,83,45,
S,89,57,
S,83,68,
S,70,70,
S,60,64,
