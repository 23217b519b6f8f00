# A toy of the rivers of north-east Bangladesh. The names are real, and the numbers are made up.

# Places, from upstream to downstream.
tray    Barak
village Sylhet    bank 60
tray    Meghalaya
pond    Chhatak
pond    Haor
village Sunamganj bank 110
tray    Tripura
village Habiganj  bank 30
village Bhairab   bank 120

# The Surma.
channel Barak     to Sylhet    delay 6 width 30
channel Sylhet    to Chhatak   delay 4 width 24
channel Meghalaya to Chhatak   delay 7 width 40
channel Chhatak   to Sunamganj delay 5 width 56
channel Sunamganj to Bhairab   delay 8 width 42

# The sluice takes 15 ticks to open. It turns water aside into a wetland, which lets it go slowly.
channel Chhatak   to Haor      delay 2 width 30 gate Sluice speed 2
channel Haor      to Bhairab   delay 9 width 4 sill 100

# The Khowai, and the way out.
channel Tripura   to Habiganj  delay 8 width 20
channel Habiganj  to Bhairab   delay 7 width 12
channel Bhairab   to sea       delay 3 width 50

# Tripura has no gauge, so Habiganj only learns of its water when it arrives.
gauge Barak
gauge Meghalaya
gauge Sluice
gauge Habiganj

forecast 24
