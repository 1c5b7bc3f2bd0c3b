band,min_trades,min_price,tick
1,0,0,0.01
1,0,10,0.1
1,0,100,1
2,10,0,0.005
2,10,10,0.05
2,10,100,0.5
3,80,0,0.002
3,80,10,0.02
3,80,100,0.2
4,600,0,0.001
4,600,10,0.01
4,600,100,0.1
