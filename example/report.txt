Catalog:  8 floods
Reserves: 8,000,000.00
Target:   at most a 0.005000000 chance of exhausting the reserves in a year

Offer            Premium   Optimistic  Pessimistic  Grid step  Verdict
(no cover)          0.00  0.016891382  0.016974517  10,000.00  fails
Thin layer    210,000.00  0.005302913  0.005350169  10,000.00  fails
Half share    395,000.00  0.004573996  0.004575044  10,000.00  passes
Harbor layer  340,000.00  0.002039722  0.002043643  10,000.00  passes
Deep layer    520,000.00  0.000512080  0.000513677  10,000.00  passes
Full tower    780,000.00  0.000000993  0.000001176  10,000.00  passes

The cheapest offer that passes is "Harbor layer", at 340,000.00.
