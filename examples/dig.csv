id,x,y,phase,depth
101,11.42,24.78,early,0.21
102,13.03,24.01,late,0.58
103,13.98,23.02,early,0.24
104,14.83,21.38,late,0.62
105,14.77,18.61,early,0.45
106,14.02,16.97,late,0.6
107,12.99,16.03,early,0.19
108,11.41,15.18,early,0.22
109,8.58,15.23,late,0.55
110,7.02,15.98,early,0.26
111,5.97,17.01,late,0.61
112,5.23,18.62,?,0.2
113,5.18,21.41,late,
114,6.01,22.97,early,0.23
115,6.98,24.03,late,0.57
116,8.61,24.82,early,0.18
117,9.5,20.7,Roman,0.35
