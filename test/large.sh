#!/bin/sh
# Runs the built program on far more than a tabletop holds, and checks the water's account.
set -eu

# Checks that a CSV run has this many ticks and this much rain, and that every row balances.
expect_balanced() {
  awk -F, -v ticks="$1" -v rain="$2" '
    NR > 1 { poured = $(NF - 3); if (poured != $(NF - 2) + $(NF - 1) + $NF) unbalanced++ }
    END { exit !(NR == ticks + 1 && poured == rain && !unbalanced) }
  ' out || { echo "the run of $1 ticks doesn't account for its $2 units"; exit 1; }
}

# A long river. Each channel takes 3 ticks and each place 1, so the wave reaches V500 at tick 2001.
awk 'BEGIN {
  print "forecast 3000\ntray V0\ngauge V0"
  for (i = 1; i <= 500; i++) {
    print "village V" i " bank 50\nchannel V" (i - 1) " to V" i " delay 3 width 99"
  }
}' > river
printf 'run 2100\nat 1 rain V0 80 for 20\n' > script
"$PROGRAM" river script > out
grep -q '^V500  flooded from tick 2001 to the end, with 2000 ticks of notice' out
"$PROGRAM" river script --csv > out
expect_balanced 2100 1600

# A long visit, with rain at every tick, so that no forecast can be reused.
cat > river <<'END'
tray Hills
village Town bank 5
channel Hills to Town delay 40 width 9
channel Town to sea delay 1 width 9
gauge Hills
forecast 50
END
awk 'BEGIN { print "run 200000"; for (i = 1; i <= 200000; i++) print "at", i, "rain Hills", i % 8 }' > script
"$PROGRAM" river script > out
[ "$(grep -c 'flooded from' out)" = 24995 ]
"$PROGRAM" river script --csv > out
expect_balanced 200000 700000

# A slow channel, whose water is traveling for a million ticks.
printf 'tray Hills\nchannel Hills to sea delay 1000000 width 9\nforecast 5\n' > river
printf 'run 1000002\nat 1 rain Hills 9\n' > script
timeout 30 "$PROGRAM" river script --csv > out || { echo "a slow channel's CSV didn't finish"; exit 1; }
[ "$(tail -n 2 out | tr '\n' ' ')" = '1000001,0,9,0,9,0 1000002,0,9,0,0,9 ' ]

# A fork of 50,000 branches, some alike and some very wide, that's never full. Comparing each branch
# with every other would take many minutes.
awk 'BEGIN {
  print "tray Hills\nforecast 0"
  for (i = 1; i <= 50000; i++) {
    printf "channel Hills to sea delay 1 width %.0f\n", i % 2 ? 1000 : i * 85000
  }
}' > river
printf 'run 100\nat 1 rain Hills 4294967295 for 100\n' > script
timeout 30 "$PROGRAM" river script --csv > out || { echo "a wide fork didn't finish"; exit 1; }
[ "$(tail -n 1 out)" = '100,4294967295,429496729500,4294967295,4294967295,420906794910' ]

# A long script that's cut short, so that nearly all of its lines are reported.
awk 'BEGIN { print "run 1"; for (i = 200000; i >= 1; i--) print "at", i, "rain Hills 1" }' > script
"$PROGRAM" river script --csv > out 2> err
expect_balanced 1 1
[ "$(grep -c "after the run's end" err)" = 199999 ]
tail -n 1 err | grep -q '^rivergate: script, line 200000: tick 2 is'

# A million ticks of orders that keep undoing each other, so that no forecast lasts for long. From
# tick 4, Town is flooded for three ticks in every five.
cat > river <<'END'
tray Hills
village Town bank 6
channel Hills to Town delay 1 width 4
channel Town to sea delay 1 width 8 gate Drain speed 8
gauge Hills
gauge Town
gauge Drain
forecast 20
END
cat > script <<'END'
run 1000000
at 1 rain Hills 4 for 1000000
when Town above 4 gate Drain 8
when Town below 5 gate Drain 0
when Town dark for 1000000 gate Drain 1
END
timeout 30 "$PROGRAM" river script > out || { echo "a million ticks of orders didn't finish"; exit 1; }
[ "$(grep -c 'set Drain to' out)" = 400000 ]
grep -qx 'line 5 never acted' out
grep -qx 'Town was helped: flooded for 599999 ticks, against 999997 with no gate turned' out
timeout 30 "$PROGRAM" river script --csv > out || { echo "their CSV didn't finish"; exit 1; }
expect_balanced 1000000 4000000

# A great many orders that fire in one tick. Comparing each with every other would take minutes.
awk 'BEGIN { print "run 2"; for (i = 1; i <= 300000; i++) print "when Town dark gate Drain", i % 9 }' > script
timeout 30 "$PROGRAM" river script > out || { echo "a crowd of orders didn't finish"; exit 1; }
[ "$(grep -c 'but line 300001 overruled it$' out)" = 299999 ]

# A great many long jams that overlap. Looking at each in every tick would take minutes. The last
# ends with tick 999,999, so the drain only opens in the run's last tick.
awk 'BEGIN {
  print "run 1000000\nat 1 rain Hills 4 for 1000000\nat 1 gate Drain 8"
  for (i = 300000; i >= 1; i--) print "at", i, "jam Drain for 700000"
}' > script
timeout 30 "$PROGRAM" river script --csv > out || { echo "a crowd of jams didn't finish"; exit 1; }
expect_balanced 1000000 4000000
[ "$(awk -F, 'NR > 1 && $4 != 0 { print $1, $4 }' out)" = '1000000 8' ]
timeout 30 "$PROGRAM" river script > out || { echo "their report didn't finish"; exit 1; }
grep -q '^Town  flooded from tick 4 to the end' out

# A long chain of villages behind one dam, with two channels from each to the next. Following
# each route by itself would never end.
awk 'BEGIN {
  print "forecast 0\ntray V0"
  for (i = 1; i <= 3000; i++) {
    print "village V" i " bank 0"
    print "channel V" (i - 1) " to V" i " delay 1 width 9" (i == 1 ? " gate Dam speed 9 open 9" : "")
    if (i > 1) print "channel V" (i - 1) " to V" i " delay 1 width 9"
  }
}' > river
printf 'run 6001\nat 1 rain V0 9\nat 1 gate Dam 0\n' > script
timeout 30 "$PROGRAM" river script > out || { echo "a long chain didn't finish"; exit 1; }
[ "$(grep -c 'was saved:' out)" = 3000 ]
echo 'at 6001 gate Dam 1' >> script
timeout 30 "$PROGRAM" river script > out || { echo "a long chain didn't finish"; exit 1; }
[ "$(grep -c 'was saved so far:' out)" = 3000 ]
