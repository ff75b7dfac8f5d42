flood,rate,cost
Cloudburst over the old town,1.8,42350.75
Blocked culvert at Mill Lane,0.9,118900.00
Spring melt on the upper river,0.35,465210.40
Winter storm on the estuary,0.12,1387455.00
River tops the east embankment,0.04,3920118.25
Tidal surge in the harbor,0.012,8741300.00
Surge and river together,0.004,17260890.50
Reservoir dam fails,0.0005,46500000.00
