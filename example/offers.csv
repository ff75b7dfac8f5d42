name,premium,retention,limit,share
Thin layer,210000,3000000,3000000,1
Half share,395000,0,50000000,0.5
Harbor layer,340000,4000000,14000000,1
Deep layer,520000,2000000,16000000,0.95
Full tower,780000,1500000,45000000,1
