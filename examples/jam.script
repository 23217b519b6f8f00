# The same storm and orders, but driftwood jams the sluice just as it should start to open.
run 60
at 2 rain Barak     45 for 8
at 5 rain Meghalaya 80 for 6
at 8 rain Tripura   40 for 4
when Sunamganj lit gate Sluice 30
when Sunamganj dark for 24 gate Sluice 0
at 9 jam Sluice for 4
