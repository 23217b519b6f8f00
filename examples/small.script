# It rains for two ticks, and somebody opens the sluice a little late.
run 24
at 2 rain Hills 20 for 2
at 7 gate Sluice 8
