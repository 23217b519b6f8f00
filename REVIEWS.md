# Reviews

## 2027-01-08, after jams were added
**No bug found.**

What I tried, on the built program:
- 10,000 random rivers and scripts, against a separate model written for this review. They had forks, ties, sills, missing gauges, orders, overlapping jams, late lines and amounts in the billions. Every CSV row, lamp row, notice, turn, comparison, total and late line matched.
- Odd text: a byte order mark, CR LF, UTF-16, empty files, Bangla names and digits, a name with a comma and a quote, a gate called `jam`, and bad numbers and jam lines. Also pipes in place of files, a folder, a full disk, and the report piped back in as a script. Each was read rightly, or refused with a message.
- Size: 20,000 gated villages (5 s), 20,000 overlapping showers (1 s), a million jammed ticks (2 s), `forecast 1000000` (1 s) and a delay of 100 million (400 MB). I didn't run the machine out of memory.

### For the owner to decide
README.md or NOTES.md names each of these gaps, so none is a bug, but each could mislead a class. The first three use this river, in which every tray and gate has a gauge:

    tray H
    village T bank 5
    channel H to T delay 1 width 9 gate G speed 9 open 9
    gauge H
    gauge G
    forecast 9

1. **A jam can flood a village with its lamp dark for good.** With `run 20`, `at 1 gate G 0`, `at 2 jam G for 10` and `at 3 rain H 40`, T is flooded from tick 5 to the end and its lamp never lights. Yet the gauges show the gate standing open and the tray emptying. README.md's advice, `gauge T`, lights the lamp only as the water comes, so there's still no notice. The example river shows it too: add `at 9 jam Sluice for 20` to examples/orders.script, and Sunamganj's lamp is dark in tick 36, with 127 against a bank of 110. This is the open question in NOTES.md.
2. **A jam can leave a lamp lit for good.** Take `open 9` off the river. With `run 40`, `at 1 gate G 9`, `at 2 jam G for 10`, `at 3 rain H 40` and `at 5 gate G 0`, the gate never opens and T gets no water, but it's "warned from tick 3 to the end", long after the jam is over.
3. **"Saved" can be said of a village that's about to flood.** Give the river `delay 6` and `forecast 2`. With `run 12`, `at 1 gate G 0`, `at 1 rain H 40` and `at 10 gate G 9`, the report says "T was saved", while 18 units that nothing can stop are on their way to a bank of 5.
4. **Turning a gate that has no gauge brings no message.** Take `open 9` and `gauge G` off the river. With `run 20`, `at 1 gate G 9` and `at 3 rain H 40`, T is flooded from tick 5 with its lamp dark.
5. **A trickle never reaches a fork's narrower branch.** At widths of 4 to a village and 6 to the sea, 1 unit a tick for 1,000 ticks all goes to the sea, though the village's exact share is about 400.
6. **A long forecast multiplies the cost of a jam.** On the example river with `forecast 10000`, holding the sluice back for 10,000 ticks takes 6 s, and nothing is printed meanwhile.

## 2027-01-08, a second look, where the first didn't go
**No bug found.**

What I tried, on the built program:
- The chart, on 4,000 random rivers and scripts of up to 3,000 ticks, with keywords and numbers as names. Every bar, lamp mark, peak and ruler label matched a chart drawn separately from the CSV and the script's rain. Shuffling the channel lines, or writing the orders' turns as `at` lines, changed no number in the CSV.
- A build from before jams. The 2,011 of those scripts that were drawn without jams gave the same output, to the byte. Four runs of a million ticks took the same time, to within 0.01 s.
- 12,000 files with one word or space damaged, and the example river cut short at every byte. None crashed. The only cut that passed with a wrong number was `forecast 2` for `forecast 24`, which no program could tell.
- Joiners and invisible characters in names, a name with 400,000 accents, links, a link loop, a file name that isn't UTF-8, closed standard streams, and options in odd places.
- The limits. Exactly 2^63 − 1 units of rain add up, and one more is refused. 100 million ticks of the example river take 19 s. A river too large to allocate exits with 102. I didn't try one that can be allocated and then fills the machine.

### For the owner to decide
These follow from rules in README.md or NOTES.md, or are left open by them, so none is a bug. The first three use this river:

    tray H
    village T bank 5
    channel H to T delay 1 width 9
    channel T to sea delay 1 width 9
    gauge H
    forecast 9

1. **A flood can be credited with far more notice than anyone had.** With `run 60`, `at 1 rain H 270` and `at 32 rain H 9`, the second flood is "at tick 34, with 33 ticks of notice". Its rain fell 2 ticks before, the forecast looks only 9 ahead, and T was under water for 30 of the 33. Notice counts from when the lamp came on, whichever flood lit it.
2. **The notices can leave out a flood that's on its way.** With `run 4`, `at 1 rain H 9` and `at 4 rain H 90`, T's only line is "flooded at tick 3, with 2 ticks of notice", as if it were over. But its lamp is lit for 99 more units, which only the chart's last `*` shows. If the lamp goes dark between the two, as with `run 20` and the second rain at tick 20, there is a line. It says "dry so far", of a village that has been flooded.
3. **A deeper flood can be called help.** Make the first channel `width 6` and the second `width 600`, and add `channel H to T delay 1 width 600 gate G speed 600` and `gauge G`. With `run 60`, `at 1 rain H 300` and `at 1 gate G 600`, T peaks at 300, where it would have peaked at 6. The report says "T was helped: flooded for 1 tick, against 50", since only time under water counts.
4. **A steady rain gets little notice, however long the forecast.** Take the channel to the sea off that river, and give it `bank 50` and `forecast 60`. With `run 60` and `at 1 rain H 1 for 60`, T rises for 50 ticks and gets 2 ticks of notice. The forecast assumes that the rain stops at once.
5. **An invisible character gives a message that seems to contradict itself.** Join two scripts that were each saved with a byte order mark. If the second begins with an `at` line, it's refused with "expected run, at or when, but found 'at'". Likewise `H`, and `H` with a zero-width space after it, are two places that look the same in the chart.
