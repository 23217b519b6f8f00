// How the files may be typed: comments, digits, spaces and names.
import server/scenarios
import ../main { late_line_message, printed, refusal, run_for_csv, run_for_report }
import ../rivers { brook }

test "a # inside a word doesn't begin a comment" with scenarios {
  river = """
    # the sluice
    tray Hills #north
    village Town bank 5
    channel Hills to Town delay 1 width 9 gate Sluice#1 open 9 # starts open
    gauge Hills
    gauge Sluice#1
    forecast 3
    """

  visit = "run 4\nat 1 rain Hills 9\nat 2 gate Sluice#1 0 #shut it"
  expected = """
    tick,Hills level,Town level,Sluice#1 opening,Town lamp,poured,stored,traveling,drained
    1,9,0,9,1,9,9,0,0
    2,0,0,9,1,9,0,9,0
    3,0,9,8,1,9,9,0,0
    4,0,9,7,1,9,9,0,0

    """

  expect run_for_csv(river, visit) == printed(expected)
}

test "a number with a # in it is refused" with scenarios {
  message = "script, line 2: expected a whole number from 0 to 4294967295, but found '9#x'"
  expect run_for_csv(brook, "run 4\nat 1 rain Hills 9#x for 3") == refusal(1, message)
}

test "Bangla numbers and pasted spaces are read, and digits in names stay as typed" with scenarios {
  river = """
    tray পাহাড়১
    village\u{a0}Town bank ১০\u{a0}# low
    channel পাহাড়১ to Town delay ২ width\u{2003}৯
    gauge পাহাড়১
    forecast ৩
    """

  expected = """
    tick,পাহাড়১ level,Town level,Town lamp,poured,stored,traveling,drained
    1,6,0,0,6,6,0,0
    2,6,0,1,12,6,6,0
    3,0,0,1,12,0,12,0
    4,0,6,1,12,6,6,0
    5,0,12,1,12,12,0,0

    """

  mixed = "script, line 2: expected a whole number from 0 to 4294967295, but found '1৪'"
  expect run_for_csv(river, "run ৫\nat ১ rain\u{a0}পাহাড়১ ৬ for 2") == printed(expected)
  expect run_for_csv(brook, "run 4\nat 1 rain Hills 1৪") == refusal(1, mixed)
  expect run_for_csv(brook, "run ৪\nat ১১ rain Hills ৯").stderr == late_line_message(2, 11)
}

test "the words of an order can all be names" with scenarios {
  river = """
    tray when
    village lit bank ৯
    channel when to lit delay 2 width 5
    channel lit to sea delay 1 width 4 gate for speed 2
    gauge when
    gauge lit
    forecast 5
    """

  visit = """
    when lit lit for ২ gate for ৪
    run 10
    at 1 rain when 5 for 2
    when lit above ৯ gate for 0 # never
    """

  expected = """
    tick          1       10
    rain on when  ▇▇          10 in all
    when (g)      ▇▇          peak 5
    lit (g)          ▄▇▄      peak 8, bank 9
      lamp        ·***······
      gate for        ▄▇▇▇▇▇  opened 4 of 4

    (g) has a gauge   █ over the bank   * lamp lit   ! flooded   X flooded, lamp dark

    lit  warned from tick 2 to 4, but dry while it lasted

    tick 4: line 1 set for to 4
    line 4 never acted

    lit was saved: flooded for 0 ticks, against 6 with no gate turned

    Water: 10 poured in = 0 stored + 0 traveling + 10 drained away

    """

  expect run_for_report(river, visit) == printed(expected)
}
