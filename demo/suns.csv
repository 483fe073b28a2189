azimuth,elevation
130,10
180,35
235,8
