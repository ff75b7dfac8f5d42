Catalog:  8 floods
Members:  pay the first 500,000.00 of each flood
Reserves: 8,000,000.00
Target:   at most a 0.005000000 chance of exhausting the reserves in a year

Offer            Premium   Optimistic  Pessimistic  Grid step  Verdict
(no cover)          0.00  0.016379830  0.016379831  10,000.00  fails
Thin layer    210,000.00  0.004625720  0.004625721  10,000.00  passes
Half share    395,000.00  0.004562145  0.004562150  10,000.00  passes
Harbor layer  340,000.00  0.000695506  0.000695507  10,000.00  passes
Deep layer    520,000.00  0.000499943  0.000499956  10,000.00  passes
Full tower    780,000.00  0.000000000  0.000000001  10,000.00  passes

The cheapest offer that passes is "Thin layer", at 210,000.00.
