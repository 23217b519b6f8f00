# River Gate Exhibit

This program simulates a tabletop river, to show school visitors why a flood must be anticipated from upstream. Staff describe the river in one file, and visitors script the rain and the gates in another. The exhibit's controller sees only its gauges, and runs a copy of the river ahead to light each village's warning lamp. The report then shows who was flooded, and how much notice they had.

## A first visit
Here is a whole river, examples/small.river. Water is counted in units, and time in ticks.

```text
# Rain on the hills runs through a pond to a town.
tray    Hills
pond    Beel
village Town bank 10

channel Hills to Beel delay 3 width 8
channel Beel  to Town delay 2 width 8
channel Town  to sea  delay 1 width 4

# A sluice can turn some of the pond's water aside. It starts shut.
channel Beel  to sea  delay 1 width 8 gate Sluice speed 2

gauge Hills
gauge Sluice
forecast 12
```

Here is a script for it, examples/small.script.

```text
# It rains for two ticks, and somebody opens the sluice a little late.
run 24
at 2 rain Hills 20 for 2
at 7 gate Sluice 8
```

Build the program, and give it the river and then the script:

    stet build -o tmp/rivergate
    tmp/rivergate examples/small.river examples/small.script

```text
tick               1       10        20
rain on Hills       ▇▇                       40 in all
Hills (g)           ▅▇▆▄▂                    peak 32
Beel                    ▇▇▇▇▇                peak 8
  gate Sluice (g)         ▂▄▆▇▇▇▇▇▇▇▇▇▇▇▇▇▇  opened 8 of 8
Town                       ▆▇███▆▃           peak 12, bank 10
  lamp             ·*********!!!···········

(g) has a gauge   █ over the bank   * lamp lit   ! flooded   X flooded, lamp dark

Town  flooded from tick 11 to 13, with 9 ticks of notice (its lamp lit at tick 2)

Town was helped: flooded for 3 ticks, against 7 with no gate turned

Water: 40 poured in = 0 stored + 0 traveling + 40 drained away
```

The lamp lit as soon as the rain fell, 9 ticks before the flood. Change `at 7` to `at 6`, and the sluice opens in time to save Town.

Add `--csv` to get each tick's exact levels, openings, lamps and totals in place of the report. Write `-` for the script to read it from standard input. The exit code is 1 for a mistake in a file, 2 for a wrong option or a file that can't be read, and 3 if the output couldn't be written.

For a class, examples/surma.river is a toy of north-east Bangladesh, whose chart needs a terminal about 110 columns wide. On that river, storm.script floods Sunamganj, and early.script and late.script open the sluice in time and too late. In orders.script a standing order opens it, and in jam.script driftwood gets in its way.

## Describing a river
Both kinds of file have one statement on each line, and a word that starts with `#` begins a comment. A name is one word, in any language. Numbers are whole, up to 4,294,967,295, and may be in Bangla digits, as in `bank ৩০`. The parts in brackets are optional, and go in the order shown.

| Statement | Meaning |
|-|-|
| `tray NAME` | A place where rain can fall. List all places from upstream to downstream, before the lines that use them. |
| `pond NAME` | A place where water gathers, joins or divides. |
| `village NAME bank N` | A place with a lamp. It's flooded while it holds more than N. |
| `channel FROM to TO delay N width N [sill N]` | A channel to a later place, or to `sea`. Up to `width` enters in a tick, from what's above `sill` (default 0), and arrives `delay` ticks later. |
| `channel … gate NAME [speed N] [open N]` | A channel with a gate, whose opening takes the place of its width. It starts at `open` (default 0), and changes by `speed` in a tick (default 1). |
| `gauge NAME` | Shows the controller a place's level, or a gate's opening and handle. |
| `forecast N` | How many ticks ahead the controller looks, assuming no more rain. Required. |

The channels out of a place take their water from the highest sill down. Those at the same sill are a fork, and share it in proportion to their openings.

**Put a gauge on every gate that visitors may turn.** The controller takes a gate with no gauge to stay as it started. Opening one can then flood a village with its lamp dark, and shutting one can keep a lamp lit for good.

**A jam can shorten a village's notice.** No gauge shows a jam, only the opening that it leaves. The controller reckons the tick just past by that opening, so it knows how much water went through. But it forecasts as if every gate were free from the next tick on, so a lamp can stay dark while the gate could still save its village, or be lit for water that the jam goes on holding back.

**Nothing limits a river's size, so a huge number isn't refused.** Each tick of delay takes up to 12 bytes, so a delay of a billion can need 12 GB, and the program exits with 102 if memory runs out. Whenever a gauge shows something unexpected, such as rain, the controller copies all the channels and runs its whole forecast again. The Surma storm takes about 2 seconds with `forecast 1000000`, and about 3 minutes with `forecast 99999999`.

## Scripting a visit
| Statement | Meaning |
|-|-|
| `run N` | Run from tick 1 to tick N, starting with a dry table. Required. |
| `at TICK rain TRAY N [for TICKS]` | Pour N on a tray in each of those ticks (default 1). |
| `at TICK gate NAME N` | Set a gate's handle, from 0 (shut) to its channel's width. The gate starts to move at the next tick. |
| `at TICK jam GATE [for TICKS]` | Driftwood keeps the gate from moving in those ticks (default 1), starting with TICK itself. |
| `when VILLAGE lit [for K] gate NAME N` | A standing order: set the handle once the village's lamp has been lit for K ticks running (default 1). |
| `when VILLAGE dark [for K] gate NAME N` | The same, once the lamp has been dark. |
| `when PLACE above L [for K] gate NAME N` | The same, once a place with a gauge has held more than L. |
| `when PLACE below L [for K] gate NAME N` | The same, once it has held less than L. |

The lines may be in any order, and showers that overlap add up. When several lines set one gate in one tick, the last in the file wins. An `at` line whose tick is after the run's end does nothing, and is named on standard error.

Orders are judged at the end of each tick, by the lamps and levels that the CSV shows. One that fires sets the handle in the next tick, just as an `at` line would. It fires again only after its condition has broken and then held for K more ticks.

A jammed gate keeps its opening, and water still passes through it. Its handle can still be set, and once free it moves toward wherever the handle is by then.

## Reading the report
**The chart** has time running from left to right, and the river from top to bottom. Each row has its own scale.

**The notices** give each village's floods. A warning is an unbroken stretch of ticks with the lamp lit and the village dry. A flood's notice is the warning that ends in the tick before it, if any, and it has none if it begins with the lamp dark. Every other warning gets its own line, such as `warned at tick 7, but dry while it lasted`.

**The turns** that standing orders made come next, as in `tick 8: line 6 set Sluice to 30`, with the line that overruled each if one did. The orders that never acted follow them.

**The comparison** appears if the script has an order or an `at … gate` line. It sets the run against the same rain with every gate left as it started. Only the run's own ticks count, so run on until the water has passed.

| Verdict | The village was flooded |
|-|-|
| `harmed` | For more ticks, with a peak that was no lower. |
| `longer but shallower` | For more ticks, with a lower peak. |
| `shorter but deeper` | For fewer ticks, with a higher peak. |
| `helped` | For fewer ticks but still some, with a peak that was no higher. |
| `saved so far` | For no ticks in place of some, but its lamp ends lit or water is still coming. |
| `saved` | For no ticks in place of some, with its lamp dark and no water coming. |
| No line | For just as many ticks, however the peaks differ. |

Water is coming to a village if any of the real water, however little, has a route there. A route begins with the channel that the water is in, or whose sill it's above. So water that's above only a spillway's sill isn't coming by a higher channel from the same place. A route can't enter a gate whose opening and handle are both 0, and nothing else bars one.

**The last line** accounts for all the water that was poured in.

## What's proved and what's only tested
These rules are proved for every river, and for every run that doesn't crash.

- **No water is lost or made up.** After every tick, all the rain is stored, traveling or drained away, to the last unit. Forecasting never disturbs the real river.
- **Water moves as staff describe it.** It takes exactly a channel's delay, and keeps to the openings and sills. Each branch of a fork gets its exact share, rounded up or down. A gate moves toward its handle at its speed, and not at all while it's jammed.
- **The script is followed.** Each shower, turn and jam comes in its own ticks. An order fires exactly when its condition has just held for K ticks, and makes its turn once, in the next tick.
- **The forecast never peeks,** and nor do the orders. Two visits with the same orders on the same lines, or with none, get the same lamps and the same turns from those orders for as long as their gauges have shown the same.
- **A lamp is lit exactly when the forecast crosses the bank.** With a gauge on every tray and gate in use, that's exactly when the village is flooded, or would be within the forecast with no more rain, turns or jams. A village with a gauge of its own is never flooded with its lamp dark, though it may get no notice.
- **The notice is honest.** Every flood and warning is recorded once. A flood's notice is exactly how long the lamp had been lit and the village dry, without a break, when it began.
- **The comparison is fair.** The figures with no gate turned are those of a real run with the same rain and jams, and the verdicts follow the table above. A village called `saved` would never flood with no more rain or turns, whichever gates were jammed.
- **Copies are cheap.** A tick copies the river at most once, and not at all if the gauges show what was expected. Moving the water, copying it and forecasting allocate no memory.

The rest is only tested.

- Every rule above relies on reading the two files, looping over the script's ticks, and printing the answers. The CSV's numbers and the report's lamps, peaks and lines are compared with a slow, plain model, on generated rivers and scripts.
- The last line for a gate is proved to win if a tick's `at` lines arrive in the file's order. That they do is tested.
- Reordering the channel lines, or writing the orders' turns as `at` lines, changes no level, lamp or notice on generated rivers.
- The chart's bars, the messages and the exit codes are tried by examples.
- Damaged files and extreme amounts don't crash it, and very large rivers and scripts stay quick. A million ticks of the Surma take under half a second with occasional storms, and about 2 seconds in constant rain.

## For programmers
In each tick the gates move, places let water into their channels, water arrives, visitors and their orders act, the controller reads its gauges, and the orders are judged. That tick is `tick_with_orders` in src/visit.stet, and both src/report.stet and src/csv_output.stet run it.

The controller keeps its own estimate of the river, and corrects it wherever it has a gauge. Its forecast is a copy of that estimate, run ahead with no more rain. All the delay lines are rings in one flat list, so a copy is three block moves. When the gauges show just what was expected, the last forecast is only extended by a tick.

src/laws.stet says what a tick does to the water, and src/promises.stet has the promises about a whole visit. The slow model is src/model.tests, and src/end_to_end/ tries the whole program, by subject. NOTES.md has the finer rules. To check a change, run:

    stet prove --thorough
    stet test --thorough --scripts
