# River Gate Exhibit

A simulated tabletop river that shows why a flood must be anticipated from upstream. Staff describe the river, and visitors script the rain and the gates. A controller, which sees only its gauges, runs a copy of the river ahead to light each village's warning lamp.

    stet build -o tmp/rivergate
    tmp/rivergate examples/surma.river examples/storm.script

```text
tick               1       10        20        30        40        50        60
rain on Barak       ▇▇▇▇▇▇▇▇                                                     360 in all
Barak (g)           ▃▃▄▅▅▆▇▇▆▅▃▂                                                 peak 150
Sylhet                     ▄▅▅▆▇▇███████▆▃                                       peak 96, bank 60
  lamp             ·····*********!!!!!!!·······································
rain on Meghalaya      ▇▇▇▇▇▇                                                    480 in all
Meghalaya (g)          ▂▃▄▅▆▇▆▅▄▃▂▁                                              peak 280
Chhatak                        ▂▄▄▄▅▅▆▆▆▇▇▇▆▄▃▂                                  peak 144
  gate Sluice (g)                                                                opened 0 of 30
Haor                                                                             peak 0
Sunamganj                            ▃▄▅▆▇█████████████▆▃▁                       peak 230, bank 110
  lamp             ······*****************!!!!!!!!!!!!!························
rain on Tripura           ▇▇▇▇                                                   160 in all
Tripura                   ▃▅▆▇▆▅▃▂                                               peak 100
Habiganj (g)                       ▅▇█████████▇▄▁                                peak 76, bank 30
  lamp             ··················!!!!!!!!!·································
Bhairab                                    ▁▁▁▄▄▄▄▄▅▅▅▅▆▅▅▄▄▄▃▃▃▃▃▁              peak 88, bank 120
  lamp             ····························································

(g) has a gauge   █ over the bank   * lamp lit   ! flooded   X flooded, lamp dark

Sylhet     flooded from tick 15 to 21, with 9 ticks of notice (its lamp lit at tick 6)
Sunamganj  flooded from tick 24 to 36, with 17 ticks of notice (its lamp lit at tick 7)
Habiganj   flooded from tick 19 to 27, with no notice (its lamp lit as the water came)
Bhairab    stayed dry

Water: 1000 poured in = 0 stored + 0 traveling + 1000 drained away
```

Each row has its own scale, and the chart needs a terminal about 110 columns wide. Habiganj had no notice because there's no gauge upstream of it. Sunamganj had enough to be saved, but the sluice is slow. Try opening it when the lamp lights, and then when the river is seen to rise:

    tmp/rivergate examples/surma.river examples/early.script
    tmp/rivergate examples/surma.river examples/late.script

Or leave standing orders, so that nobody has to watch the lamp. examples/orders.script is the same storm, with two more lines:

    when Sunamganj lit gate Sluice 30
    when Sunamganj dark for 24 gate Sluice 0

The first opens the sluice when the lamp lights. The lamp goes dark at once, since the controller sees the handle turn and now expects no flood. So the second waits for the water to pass before it shuts the sluice again. After the notices, the report says what they did:

    tmp/rivergate examples/surma.river examples/orders.script

```text
tick 8: line 6 set Sluice to 30
tick 32: line 7 set Sluice to 0

Sunamganj was saved: flooded for 0 ticks, against 13 with no gate turned
```

To see whether that plan survives driftwood, examples/jam.script adds `at 9 jam Sluice for 4`. The sluice opens four ticks late, the lamp lights again, and Sunamganj is flooded for 6 ticks:

    tmp/rivergate examples/surma.river examples/jam.script

`--csv` prints each tick's exact levels, gates, lamps and totals, and `-` reads the script from standard input:

    printf 'run 20\nat 1 rain Barak 100\n' | tmp/rivergate examples/surma.river - --csv

The exit code is 1 for a mistake in a file, 2 for a wrong option or a file that can't be read, and 3 if the output couldn't be written.

## Describing a river
Both kinds of file have a statement on each line. Any kind of space separates words, including a no-break space. A `#` at the start of a word begins a comment, and anywhere else it's an ordinary character. Water is counted in units and time in ticks, as whole numbers up to 4,294,967,295. A number may be written in Bangla digits, as in `bank ৩০`, but can't mix them with 0 to 9. A name is one word, in any language, such as `Sluice#1`. The parts in brackets are optional, and go in the order shown.

| Statement | Meaning |
|-|-|
| `tray NAME` | A place where rain can fall. List all places from upstream to downstream, before the lines that use them. |
| `pond NAME` | A place where water gathers, joins or divides. |
| `village NAME bank N` | A place with a lamp. It's flooded while it holds more than N. |
| `channel FROM to TO delay N width N [sill N]` | A channel to a later place, or to `sea`. Up to `width` enters in a tick, from what's above `sill` (default 0), and arrives `delay` ticks later. |
| `channel … gate NAME [speed N] [open N]` | A channel with a gate, whose opening takes the place of its width. It starts at `open` (default 0), and changes by `speed` in a tick (default 1). |
| `gauge NAME` | Shows the controller a place's level, or a gate's opening and handle. |
| `forecast N` | How many ticks ahead the controller looks. Required. |

**Put a gauge on every gate that visitors may turn.** The controller takes a gate with no gauge to stay as it started. Opening one can then flood a village with its lamp dark, and shutting one can keep a lamp lit for good.

**A jam can shorten a village's notice.** No gauge shows a jam, only the opening that it leaves. The controller reckons the tick just past by that opening, so it knows how much water went through. But it forecasts as if every gate were free from the next tick on, so a lamp can stay dark while the gate could still save its village, or be lit for water that the jam goes on holding back.

**Nothing limits a river's size, so a huge number isn't refused.** Each tick of delay takes up to 12 bytes, so a delay of a billion can need 12 GB, and the program exits with 102 if memory runs out. Whenever a gauge shows something unexpected, such as rain, the controller copies all the channels and runs its whole forecast again. The example's storm takes about 2 seconds with `forecast 1000000`, and about 3 minutes with `forecast 99999999`.

## Scripting a visit
| Statement | Meaning |
|-|-|
| `run N` | Run from tick 1 to tick N, starting with a dry table. Required. |
| `at TICK rain TRAY N [for TICKS]` | Pour N on a tray in each of those ticks (default 1). |
| `at TICK gate NAME N` | Set a gate's handle, from 0 (shut) to its channel's width. The gate starts to move at the next tick. |
| `at TICK jam GATE [for TICKS]` | Driftwood keeps the gate from moving in those ticks (default 1), starting with TICK itself. |
| `when VILLAGE lit [for K] gate NAME N` | A standing order: set the handle once the village's lamp has been lit for K ticks running (default 1). |
| `when VILLAGE dark [for K] gate NAME N` | The same, once the lamp has been dark. |
| `when PLACE above L [for K] gate NAME N` | The same, once a place with a gauge has held more than L. |
| `when PLACE below L [for K] gate NAME N` | The same, once it has held less than L. |

An `at` line whose tick is after the run's last does nothing. The run goes ahead and exits with 0, but each such line is named on standard error:

    rivergate: script, line 2: tick 11 is after the run's end, so this line does nothing

`at 4 jam Sluice for 3` keeps the opening in ticks 4, 5 and 6 at what it was in tick 3, and water still passes through it. The handle can still be set, by `at` lines and by orders, and once free the gate carries on toward wherever the handle is by then. Jams that overlap don't add up, and one may outlast the run. A jam isn't a turn, and shows in the report and the CSV only by the gate's opening.

Orders are judged at the end of each tick, by the lamps and levels that the CSV shows. One that fires sets the handle in the next tick, just as an `at` line would, so firing in the last tick does nothing. It fires again only after its condition has broken and then held for K more ticks. When several lines set one gate in one tick, the last in the file wins. The forecast knows nothing of orders, and learns of their turns only by the gate's gauge.

A warning is an unbroken stretch of ticks with the lamp lit and the village dry. A flood that begins with its lamp lit has, as its notice, the warning that ends in the tick before, if any. Every other warning gets its own line. So a lamp that stays lit through two floods, and on to the run's end, gives:

    flooded from tick 3 to 32, with 2 ticks of notice (its lamp lit at tick 1)
    flooded at tick 34, with 1 tick of notice (its lamp stayed lit after the last flood)
    warned from tick 35 to the end, but not flooded again so far

The report lists each turn that an order made, with the line that overruled it if one did, and then the orders that never acted. If the script has an order or an `at … gate` line, the report also compares the run with the same rain and every gate left as it started. A village was `harmed` if it was flooded for more ticks, `helped` if for fewer, and `saved` if for none, or `saved so far` if its lamp is lit in the last tick or water is still coming. Only the run's own ticks count, so run on until the water has passed. Where the flooded ticks go one way and the village's peak level goes the other, it had a `shorter but deeper` or a `longer but shallower` flood instead:

    Town had a shorter but deeper flood: flooded for 1 tick, against 50 with no gate turned; peak 300, against 6

Water is coming to a village if it's in a channel, or above a channel's sill, with a route onward to the village. A route can't enter a gate whose opening and handle are both 0, and nothing else bars one. That goes by the real river, however little the water.

## How it works
In each tick the gates that aren't jammed move, places let water into their channels, water arrives, visitors and their orders act, the controller reads its gauges, and then the orders are judged.

Of the channels out of a place, those with the highest sill take their water first. Those at the same sill are a fork. Each branch gets its exact share, in proportion to its opening in that tick, rounded down, and the units left over go one each to the branches that lost the largest fractions. So 7 units at openings of 2, 3 and 5 divide as 1, 2 and 4. In a tie, the branch to the place listed first wins, and the sea comes last. To the same place, the shorter delay wins. The order of the channel lines changes no level, lamp or notice.

The controller keeps its own estimate of the river, and corrects it wherever it has a gauge. Its forecast is a copy of that estimate, run ahead with no more rain. All the delay lines are rings in one flat list, and the layout is shared, so a copy is three block moves: about 600 bytes for the example. When the gauges show just what was expected, nothing is copied, and the last forecast is extended by one tick. A million ticks of the example take under half a second with occasional storms, and about 2 seconds in constant rain. A few orders add little to that, though each turn that changes a gauged handle means a new forecast. So does each tick in which a jam holds a gauged gate back, which costs about as much as a tick of rain. To find the figures with no gate turned, the report first runs the rain alone on a second table, which has no controller. That adds up to about a third to its time. It also reads each channel once at the end, to find the water that's still coming, which takes about half a second for a billion ticks of delay.

## What's proved and what's tested
The rules below are proved for every river, and for every run that doesn't stop with a panic (a crash). Three jobs that they all rely on are only tested: reading the two files, the loops that call the proved steps in the right order in each tick, and turning the answers into the report and the CSV.

**The water** (src/laws.stet says what a tick does):
- After every tick, all the rain poured in is stored, traveling or drained away, to the last unit.
- Water takes exactly a channel's delay to pass along it, whatever visitors do meanwhile.
- What enters a channel comes from its source, and what leaves it goes to its outfall. Rain lands on the tray that it's poured on. Nothing else changes a real level or reaches the sea, so the controller never disturbs the real river.
- A channel takes no more than its opening, nothing from below its sill, and nothing that arrived in the same tick. It takes less than its opening only if no water is left above its sill.
- Each branch of a fork gets its exact share of what the fork takes in that tick, rounded up or down. The branches with the largest fractions are the ones rounded up, and ties go as "How it works" says.
- In a tick, each gate that isn't jammed moves toward its handle by its speed, or by what's left of the way. Turning a handle doesn't move the gate.
- A gate's opening never changes in a tick in which it's jammed. If each jammed gate begins a tick at its handle, the jams change nothing in that tick.

**The lamps** (src/promises.stet has the rules about a whole visit):
- The forecast never peeks. Any two visits light the same lamps for as long as their gauges have shown the same, however else they differ.
- The controller's estimate starts as the real table does. After each tick it's the last estimate, flowed a tick with each gauged gate at its real opening and the others free. It then takes the real level, or the real opening and handle, wherever there's a gauge. Nothing else in it changes.
- A lamp is lit exactly when that estimate, left to flow with no more rain, is above that village's bank now or within the forecast. Extending an old forecast never changes the answer.
- The lamps are right about the real river if there's a gauge on every tray and gate that visitors rain on or turn, for the whole visit and whichever gates are jammed. A lamp is then lit exactly when its village is flooded, or would be within the forecast with no more rain, turns or jams. Without those gauges a lamp can miss a flood or warn of nothing.
- A village with a gauge of its own is never flooded with its lamp dark, though it may get no notice.

**The notice:**
- Every flood and every warning of each village is recorded, once and in order. A warning counts as a flood's notice exactly when that flood began in the next tick with the lamp lit. So each tick with the lamp lit and the village dry is in a flood's notice, or in a warning that's marked for a line of its own.
- A flood's notice is exactly how long that village's lamp had been lit and the village dry, without a break, when the real water rose above its bank. It never includes a tick under water. A flood that begins with the lamp dark has none. The lamp counts as having stayed lit exactly when it was also lit in the tick before the notice.

**The orders, and what they achieved:**
- An order fires exactly when its condition has held for K ticks running, and didn't hold in the tick before those. The condition goes by the lamp, or by the real level of a place with a gauge.
- An order that fires makes its turn once, in the next tick, along with that tick's `at` lines. Of the lines that set one gate in that tick, the last in the file wins. That the tick's `at` lines arrive in the file's order is only tested.
- Orders never peek. Any two visits with the same orders, on the same lines, get the same turns from them and the same lamps, for as long as their gauges have shown the same.
- The figures with no gate turned are just the flooded ticks and the peak that a real run has, with the same rain and jams and no turns. They're found on a table of their own, and so can't disturb the real run.
- A village that was flooded for more ticks than that had a `longer but shallower` flood if its peak was lower, and was `harmed` otherwise. If for fewer, it had a `shorter but deeper` flood if its peak was higher, and was `helped` otherwise. If for none in place of some, it's `saved so far` when its lamp ends lit or water is still coming to it, and `saved` otherwise.
- A village called `saved` would never flood if the run went on with no more rain or turns, whichever gates were jammed.

**The script, and copies:**
- Each tick gets just the rain and the turns that the `at` lines have for it, so none comes early or late. A gate is jammed in just the ticks that its jam lines cover.
- A copy of the river equals the original. A tick makes at most one, and none if the gauges show what was expected. Moving the water, copying it and forecasting allocate no memory. How long they take was only measured.

**Only tested:**
- Every number in the CSV, and the report's lamps, peaks, notices, list of turns, comparison and totals, against a slow, plain model on generated rivers and scripts. That covers the loops and the printing too.
- That reordering the channel lines changes no level, lamp or notice, on generated rivers.
- That replacing each order with `at` lines for its turns changes no level, opening, lamp or notice, on generated rivers and scripts.
- Reading the files, which is also what keeps a gate's handle within its channel's width, and refuses an order on a place with no gauge.
- That jams alone bring no comparison with no gate turned, on generated scripts.
- That each line after the run's end is reported, on generated scripts.
- The chart's bars and layout, the messages and the exit codes, by examples.
- That a tick which surprises no gauge stays quick, however long the delays and the forecast are.
- That a fork of 50,000 branches stays quick, and so do a million ticks of orders, 300,000 orders in one tick, and 300,000 jams that overlap.
- That a run doesn't panic, on damaged files and with the smallest and largest amounts.

Indexes and sums that the compiler couldn't prove safe are checked at run time.
