#!/bin/sh
# A tick that surprises no gauge should take no longer when a number in either file is large. Here
# they're all large, so work that grows with any of them would take minutes, and not a second.
set -eu

cat > river <<'END'
tray Hills
tray Ungauged
village Town bank 1000000
channel Hills to Town delay 999998 width 2000000 sill 1000000
channel Ungauged to sea delay 1000000 width 1000000 gate Sluice speed 1000000 open 1000000
gauge Hills
gauge Town
gauge Sluice
forecast 1000000
END
printf 'run 1000000\nat 1 rain Hills 3000000\nat 1 rain Ungauged 1000000 for 1000000\n' > script

# Runs the program with the options after the first argument, which is the last line to expect.
expect_promptly() {
  last_line=$1
  shift
  timeout 30 "$PROGRAM" river script "$@" > out || { echo "the run with '$*' didn't finish"; exit 1; }
  [ "$(tail -n 1 out)" = "$last_line" ] || { echo "it ended with $(tail -n 1 out)"; exit 1; }
}

expect_promptly 'Water: 1000003000000 poured in = 4000000 stored + 999999000000 traveling + 0 drained away'
expect_promptly '1000000,1000000,1000000,2000000,1000000,1,1000003000000,4000000,999999000000,0' --csv
