# Rain on the hills runs through a pond to a town.
tray    Hills
pond    Beel
village Town bank 10

channel Hills to Beel delay 3 width 8
channel Beel  to Town delay 2 width 8
channel Town  to sea  delay 1 width 4

# A sluice can turn some of the pond's water aside. It starts shut.
channel Beel  to sea  delay 1 width 8 gate Sluice speed 2

gauge Hills
gauge Sluice
forecast 12
