Catalog:  8 floods
Reserves: 8,000,000.00
Target:   at most a 0.005000000 chance of exhausting the reserves in a year
Stacks:   11 of up to 3 offers

Offer                      Premium   Optimistic  Pessimistic  Grid step  Verdict
(no cover)                    0.00  0.016891382  0.016974517  10,000.00  fails
Harbor layer            340,000.00  0.002039722  0.002043643  10,000.00  passes
First                   150,000.00  0.005801489  0.005842448  10,000.00  fails
Second                   95,000.00  0.017054519  0.017113682  10,000.00  fails
Third                    55,000.00  0.017002600  0.017055344  10,000.00  fails
Top                      30,000.00  0.016943118  0.017003847  10,000.00  fails
First + Second + Third  300,000.00  0.002037728  0.002042018  10,000.00  passes

The cheapest offer that passes is "First + Second + Third", at 300,000.00.
