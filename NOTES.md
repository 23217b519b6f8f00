# Notes

## Rules that must always hold
1. All the water poured in is stored, traveling or drained away, to the last unit.
2. Water takes exactly a channel's delay to pass along it.
3. A gate never moves faster than its speed, and doesn't move at all in a tick in which it's jammed.
4. A village's lamp is lit whenever the forecast crosses its bank, and is dark otherwise. With a gauge on every tray and gate in use, jams or not, that's exactly when the village is flooded, or would be within the forecast with no more rain, turns or jams.
5. Neither the forecast nor an order peeks at rain that has yet to fall, or at anything else that no gauge shows. Two visits with the same orders, or with none, get the same lamps and the same turns from their orders, for as long as their gauges have shown the same.
6. Copying the river is cheap, and running a copy ahead never disturbs the real one.
7. The notice reported for a flood is the time that the lamp had really been lit and the village dry, without a break, when the flood began. It never includes a tick under water.
8. Reordering a river's channel lines never changes a level, a lamp or a notice.
9. Every branch of a fork gets less than one unit more or less than its exact share.
10. Replacing each order, where it stands, with `at` lines for its turns changes no level, opening, lamp or notice.
11. The figures "with no gate turned" are just what the script gives with its orders and gate lines removed, and finding them never disturbs the real run.
12. A village called `saved` would never flood if the run went on with no more rain or turns.

## Other rules that a user would notice
### The water
- Water spends at least one tick in each place, on top of the channels' delays.
- Floodwater stays in its village until the channels take it away. A place with no channel out keeps all that it gets.
- A fork rounds each share down, and the units left over go one each to the branches that lost the largest fractions. In a tie, the branch to the place listed first wins, and the sea comes last. To the same place, the shorter delay wins.
- A fork carries nothing from one tick to the next, so under a steady trickle a narrow branch may never get a unit.

### Lamps, orders and jams
- A long, steady rain lights a lamp only once enough has fallen to flood the village.
- The forecast knows nothing of orders, and learns of their turns only by the gate's gauge.
- An order counts its ticks from tick 1. It makes its turn even if the handle is there already, and firing in the last tick does nothing.
- An overruled turn is still a turn: its order isn't listed as never having acted, and doesn't try again. It's called overruled even if the winning line set the same number.
- Jams that overlap don't add up. A jam overrules no order, and shows in the output only by the gate's opening.

### The report and the messages
- A warning is the notice of the flood that ends it, even if the lamp was lit for a later one.
- A notice says that its lamp "stayed lit after the last flood" if the lamp was also lit in the tick before it.
- A warning that lasts to the run's end is "dry so far", or "not flooded again so far" if there was a flood.
- An `at … gate` line brings the comparison even if it's after the run's end.
- The chart's last column may cover fewer ticks than the others, so steady rain can look lighter there.
- Lines after the run's end leave the exit code at 0. They're reported before the run's output, and not at all if either file has a mistake. A shower or a jam that starts in time may outlast the run, and isn't reported.

### The files
- A line may end with LF, CR LF, CR or any of Unicode's other line breaks.
- Tabs and all of Unicode's space characters (category Zs) separate words. A zero-width space doesn't.
- A number's digits are all 0 to 9 or all ০ to ৯, and either kind may have a sign or leading zeros. Numbers are printed with 0 to 9. Digits in a name stay as typed, so `Pond1` and `Pond১` are two names.
- A name is the same however its letters were typed, and is printed in Unicode's normal form (NFC). Capitals and joiners still count. Places and gates can't share one, and `sea` is reserved.
- A run is refused if its rain, plus twice what its channels could carry, wouldn't fit in 63 bits.
