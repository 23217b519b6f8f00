# Notes

## Rules that must always hold
1. All the water poured in is stored, traveling or drained away, to the last unit.
2. Water takes exactly a channel's delay to pass along it.
3. A gate never moves faster than its speed, and doesn't move at all in a tick in which it's jammed.
4. A village's lamp is lit whenever the forecast crosses its bank, and is dark otherwise. With a gauge on every tray and gate in use, jams or not, that's exactly when the village is flooded, or would be within the forecast with no more rain, turns or jams.
5. Neither the forecast nor an order peeks at rain that has yet to fall, or at anything else that no gauge shows. Two visits with the same orders, or with none, get the same lamps and the same turns from their orders, for as long as their gauges have shown the same.
6. Copying the river is cheap, and running a copy ahead never disturbs the real one.
7. The notice reported for a flood is the time that the lamp had really been lit and the village dry, without a break, when the flood began. It never includes a tick under water.
8. Reordering a river's channel lines never changes a level, a lamp or a notice.
9. Every branch of a fork gets less than one unit more or less than its exact share.
10. Replacing each order, where it stands, with `at` lines for its turns changes no level, opening, lamp or notice.
11. The figures "with no gate turned" are just what the script gives with its orders and gate lines removed, and finding them never disturbs the real run.
12. A village called `saved` would never flood if the run went on with no more rain or turns.

## Other rules that a user would notice
- Water spends at least one tick in each place, on top of the channels' delays.
- Floodwater stays in its village until the channels take it away. A place with no channel out keeps all that it gets.
- A fork carries nothing from one tick to the next, so under a steady trickle a narrow branch may never get a unit.
- A script's lines may be in any order. Showers that overlap add up. Of the lines that set one gate in one tick, the last in the file wins, whether `at` or `when`.
- An order fires when its condition has held at the end of K ticks running, counting from tick 1, and again only after a break. It sets the handle in the next tick, even if the handle is there already, so firing in the last tick does nothing.
- `lit` and `dark` need a village, and `above` and `below` need a place with a gauge. A level of exactly L is neither above nor below.
- An overruled turn is still a turn: its order isn't listed as never having acted, and doesn't try again. It's called overruled even if the winning line set the same number.
- The report compares the run with no gate turned if the script has an order or any `at … gate` line, even one after the run's end.
- That comparison counts only the flooded ticks and the peaks within the run. Equal ticks get no line, however the peaks differ. A village is only `saved so far` while any water is coming, even too little to flood it, or to get over a sill on the way.
- A route begins with the channel that the water is in, or whose sill it's above. So water that's only above the sill of a channel to the sea isn't coming to a village, though a higher channel from the same place leads there.
- A gate is jammed in every tick that any of its jam lines covers, starting with the line's own tick. Its handle can still be set, and once free it moves toward wherever the handle is by then.
- A jam isn't a turn: it overrules no order, and doesn't bring the comparison with no gate turned.
- Lines after the run's end are reported before the run's output, and not at all if either file has a mistake. A shower or a jam that starts in time and outlasts the run isn't reported.
- The controller knows how each gate starts, and learns of its changes only by its gauge. It assumes that one with no gauge stays as it started.
- No gauge shows a jam, only the opening that it leaves. The controller reckons the tick just past by that opening, and forecasts as if every gate were free from the next tick on.
- The forecast assumes that no more rain falls, so a long, steady rain lights a lamp only once enough has fallen to flood the village.
- Water that's level with a bank isn't a flood, and lights no lamp.
- A warning is the notice of the flood that ends it, even if the lamp was lit for a later one.
- A warning that ends as a flood begins with the lamp dark isn't that flood's notice. It gets its own line, "but dry while it lasted".
- A line may end with LF, CR LF, CR or any of Unicode's other line breaks.
- Tabs and all of Unicode's space characters (category Zs) separate words. A zero-width space doesn't.
- A number's digits are all 0 to 9 or all ০ to ৯, and either kind may have a sign or leading zeros. Numbers are printed with 0 to 9. Digits in a name stay as typed, so `Pond1` and `Pond১` are two names.
- A name is the same however its letters were typed, and is printed in Unicode's normal form (NFC). Capitals and joiners still count. Places and gates can't share one, and `sea` is reserved.
- A run is refused if its rain, plus twice what its channels could carry, wouldn't fit in 63 bits.
- Nothing else limits a river's size, its delays or its forecast.
- The chart's last column may cover fewer ticks than the others, so steady rain can look lighter there.
