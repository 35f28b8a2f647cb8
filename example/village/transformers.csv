transformer,from,to,kva,r_percent,x_percent,tap
T1,crossroads,green,250,1.3,3.8,1
T2,hilltop,farm,50,2.2,3.3,0.99
T3,crossroads,square,200,1.3,3.8,1
