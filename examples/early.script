# The same storm. The sluice is opened soon after the lamp at Sunamganj lights.
run 60
at 2 rain Barak     45 for 8
at 5 rain Meghalaya 80 for 6
at 8 rain Tripura   40 for 4

at 10 gate Sluice 30
