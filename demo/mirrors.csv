id,x,y,z
A1,-8,100,6
A2,8,100,6
B1,-16,114,6
B2,0,114,6
B3,16,114,6
C1,0,128,6
