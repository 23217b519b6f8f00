# Reviews

## 2027-01-08, after jams were added
**No bug found.**

What I tried, on the built program:
- 10,000 random rivers and scripts, against a separate model written for this review. They had forks, ties, sills, missing gauges, orders, overlapping jams, late lines and amounts in the billions. Every CSV row, lamp row, notice, turn, comparison, total and late line matched.
- Odd text: a byte order mark, CR LF, UTF-16, empty files, Bangla names and digits, a name with a comma and a quote, a gate called `jam`, and bad numbers and jam lines. Also pipes in place of files, a folder, a full disk, and the report piped back in as a script. Each was read rightly, or refused with a message.
- Size: 20,000 gated villages (5 s), 20,000 overlapping showers (1 s), a million jammed ticks (2 s), `forecast 1000000` (1 s) and a delay of 100 million (400 MB). I didn't run the machine out of memory.

### For the owner to decide
README.md or NOTES.md names each of these gaps, so none is a bug, but each could mislead a class. The first three use this river, in which every tray and gate has a gauge:

    tray H
    village T bank 5
    channel H to T delay 1 width 9 gate G speed 9 open 9
    gauge H
    gauge G
    forecast 9

1. **A jam can flood a village with its lamp dark for good.** With `run 20`, `at 1 gate G 0`, `at 2 jam G for 10` and `at 3 rain H 40`, T is flooded from tick 5 to the end and its lamp never lights. Yet the gauges show the gate standing open and the tray emptying. README.md's advice, `gauge T`, lights the lamp only as the water comes, so there's still no notice. The example river shows it too: add `at 9 jam Sluice for 20` to examples/orders.script, and Sunamganj's lamp is dark in tick 36, with 127 against a bank of 110. This is the open question in NOTES.md.
2. **A jam can leave a lamp lit for good.** Take `open 9` off the river. With `run 40`, `at 1 gate G 9`, `at 2 jam G for 10`, `at 3 rain H 40` and `at 5 gate G 0`, the gate never opens and T gets no water, but it's "warned from tick 3 to the end", long after the jam is over.
3. **"Saved" can be said of a village that's about to flood.** Give the river `delay 6` and `forecast 2`. With `run 12`, `at 1 gate G 0`, `at 1 rain H 40` and `at 10 gate G 9`, the report says "T was saved", while 18 units that nothing can stop are on their way to a bank of 5.
4. **Turning a gate that has no gauge brings no message.** Take `open 9` and `gauge G` off the river. With `run 20`, `at 1 gate G 9` and `at 3 rain H 40`, T is flooded from tick 5 with its lamp dark.
5. **A trickle never reaches a fork's narrower branch.** At widths of 4 to a village and 6 to the sea, 1 unit a tick for 1,000 ticks all goes to the sea, though the village's exact share is about 400.
6. **A long forecast multiplies the cost of a jam.** On the example river with `forecast 10000`, holding the sluice back for 10,000 ticks takes 6 s, and nothing is printed meanwhile.
