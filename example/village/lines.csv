line,from,to,r_ohms,x_ohms,amps
trunk,substation,crossroads,1.6,1.1,200
spur,crossroads,hilltop,2.4,0.8,120
E1,green,elm-1,0.032,0.008,200
E2,elm-1,elm-2,0.048,0.012,200
E3,elm-2,elm-3,0.064,0.009,140
K1,square,market-1,0.010,0.004,280
K2,market-1,market-2,0.018,0.003,110
M1,farm,mill-1,0.016,0.004,200
M2,mill-1,mill-2,0.019,0.005,200
