name,premium,retention,limit,share
Harbor layer,340000,4000000,14000000,1
First,150000,4000000,4000000,1
Second,95000,8000000,5000000,1
Third,55000,13000000,5000000,1
Top,30000,18000000,30000000,1
