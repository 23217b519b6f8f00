// How the files may be typed: comments, digits, spaces and names.
import server/scenarios { run_command, write_file }
import ../main { late_line_message, on_new_machine, printed, refusal, run_for_csv, run_for_report }
import ../rivers { brook }

test "a # inside a word doesn't begin a comment" with scenarios {
  river = """
    # the sluice
    tray Hills #north
    village Town bank 5
    channel Hills to Town delay 1 width 9 gate Sluice#1 open 9 # starts open
    gauge Hills
    gauge Sluice#1
    forecast 3
    """

  visit = "run 4\nat 1 rain Hills 9\nat 2 gate Sluice#1 0 #shut it"
  expected = """
    tick,Hills level,Town level,Sluice#1 opening,Town lamp,poured,stored,traveling,drained
    1,9,0,9,1,9,9,0,0
    2,0,0,9,1,9,0,9,0
    3,0,9,8,1,9,9,0,0
    4,0,9,7,1,9,9,0,0

    """

  expect run_for_csv(river, visit) == printed(expected)
}

test "a number with a # in it is refused" with scenarios {
  message = "script, line 2: expected a whole number from 0 to 4294967295, but found '9#x'"
  expect run_for_csv(brook, "run 4\nat 1 rain Hills 9#x for 3") == refusal(1, message)
}

test "Bangla numbers and pasted spaces are read, and digits in names stay as typed" with scenarios {
  river = """
    tray পাহাড়১
    village\u{a0}Town bank ১০\u{a0}# low
    channel পাহাড়১ to Town delay ২ width\u{2003}৯
    gauge পাহাড়১
    forecast ৩
    """

  expected = """
    tick,পাহাড়১ level,Town level,Town lamp,poured,stored,traveling,drained
    1,6,0,0,6,6,0,0
    2,6,0,1,12,6,6,0
    3,0,0,1,12,0,12,0
    4,0,6,1,12,6,6,0
    5,0,12,1,12,12,0,0

    """

  mixed = "script, line 2: expected a whole number from 0 to 4294967295, but found '1৪'"
  expect run_for_csv(river, "run ৫\nat ১ rain\u{a0}পাহাড়১ ৬ for 2") == printed(expected)
  expect run_for_csv(brook, "run 4\nat 1 rain Hills 1৪") == refusal(1, mixed)
  expect run_for_csv(brook, "run ৪\nat ১১ rain Hills ৯").stderr == late_line_message(2, 11)
}

test "the words of an order can all be names" with scenarios {
  river = """
    tray when
    village lit bank ৯
    channel when to lit delay 2 width 5
    channel lit to sea delay 1 width 4 gate for speed 2
    gauge when
    gauge lit
    forecast 5
    """

  visit = """
    when lit lit for ২ gate for ৪
    run 10
    at 1 rain when 5 for 2
    when lit above ৯ gate for 0 # never
    """

  expected = """
    tick          1       10
    rain on when  ▇▇          10 in all
    when (g)      ▇▇          peak 5
    lit (g)          ▄▇▄      peak 8, bank 9
      lamp        ·***······
      gate for        ▄▇▇▇▇▇  opened 4 of 4

    (g) has a gauge   █ over the bank   * lamp lit   ! flooded   X flooded, lamp dark

    lit  warned from tick 2 to 4, but dry while it lasted

    tick 4: line 1 set for to 4
    line 4 never acted

    lit was saved: flooded for 0 ticks, against 6 with no gate turned

    Water: 10 poured in = 0 stored + 0 traveling + 10 drained away

    """

  expect run_for_report(river, visit) == printed(expected)
}

test "a byte order mark, CR LF and CR are read, and the CSV quotes names" with scenarios {
  river_lines = [
    "\u{feff}tray Hills,North",
    "village \"Town\" bank 3",
    "channel Hills,North to \"Town\" delay 1 width 4",
    "gauge Hills,North",
    "forecast 2",
  ]

  header =
    `tick,"Hills,North level","""Town"" level","""Town"" lamp",poured,stored,traveling,drained`
  rows = """
    1,6,0,1,6,6,0,0
    2,2,0,1,6,2,4,0
    3,0,4,1,6,4,2,0
    4,0,6,1,6,6,0,0

    """

  on_new_machine(() => {
    write_file("river", river_lines.join("\r\n") + "\r\n")
    write_file("script", "# a short visit\rrun 4\rat 1 rain Hills,North 6\r")
    expect run_command("river script --csv") == printed("{header}\n{rows}")
  })
}

test "a name that's typed in two ways is one name, printed in its normal form" with scenarios {
  river = """
    tray মেঘাল\u{09df}
    channel মেঘাল\u{09df} to sea delay 1 width 4
    forecast 0
    """

  visit = """
    run 3
    at 1 rain মেঘাল\u{09af}\u{09bc} 7
    """

  expected = """
    tick,মেঘাল\u{09af}\u{09bc} level,poured,stored,traveling,drained
    1,7,7,7,0,0
    2,3,7,3,4,0
    3,0,7,0,3,4

    """

  expect run_for_csv(river, visit) == printed(expected)
}
