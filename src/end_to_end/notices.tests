// What the report says of each village's floods and warnings.
import server/scenarios
import ../main { printed, run_for_report }

const short_reach = """
  tray Hills
  village Town bank 5
  channel Hills to Town delay 1 width 9
  channel Town to sea delay 1 width 9
  gauge Hills
  forecast 9
  """

test "a second flood's notice doesn't count the first" with scenarios {
  visit = """
    run 40
    at 1 rain Hills 270
    at 32 rain Hills 9
    """

  expected = """
    tick           1       10        20        30        40
    rain on Hills  ▇                              ▁          279 in all
    Hills (g)      ▇▇▇▇▇▆▆▆▆▅▅▅▅▄▄▄▄▄▃▃▃▃▂▂▂▂▁▁▁▁ ▁          peak 270
    Town             ██████████████████████████████ █        peak 9, bank 5
      lamp         **!!!!!!!!!!!!!!!!!!!!!!!!!!!!!!*!······

    (g) has a gauge   █ over the bank   * lamp lit   ! flooded   X flooded, lamp dark

    Town  flooded from tick 3 to 32, with 2 ticks of notice (its lamp lit at tick 1)
          flooded at tick 34, with 1 tick of notice (its lamp stayed lit after the last flood)

    Water: 279 poured in = 0 stored + 0 traveling + 279 drained away

    """

  expect run_for_report(short_reach, visit) == printed(expected)
}

test "a flood that's on its way gets a line, even straight after another" with scenarios {
  visit = """
    run 4
    at 1 rain Hills 9
    at 4 rain Hills 90
    """

  expected = """
    tick           1
    rain on Hills  ▁  ▇  99 in all
    Hills (g)      ▁  ▇  peak 90
    Town             █   peak 9, bank 5
      lamp         **!*

    (g) has a gauge   █ over the bank   * lamp lit   ! flooded   X flooded, lamp dark

    Town  flooded at tick 3, with 2 ticks of notice (its lamp lit at tick 1)
          warned from tick 4 to the end, but not flooded again so far

    Water: 99 poured in = 90 stored + 9 traveling + 0 drained away

    """

  expect run_for_report(short_reach, visit) == printed(expected)
}

test "notices keep their exact ticks when each column covers several" with scenarios {
  river = """
    tray Hills
    village Town bank 8
    channel Hills to Town delay 5 width 10
    channel Town to sea delay 1 width 8
    gauge Hills
    forecast 10
    """

  visit = """
    run 125
    at 10 rain Hills 10 for 12
    at 71 rain Hills 9
    at 100 rain Hills 4 for 26
    """

  expected = """
    tick           1       30        60        90       120
    rain on Hills     ▇▇▇▇                ▃         ▃▃▃▃▃▃▃▃▂  233 in all
    Hills (g)         ▇▇▇▇                ▇         ▃▃▃▃▃▃▃▃▃  peak 10
    Town                █████               █         ▄▄▄▄▄▄▄  peak 32, bank 8
      lamp         ···**!!!!!·············**!················

    (g) has a gauge   █ over the bank   * lamp lit   ! flooded   X flooded, lamp dark
    Each column covers 3 ticks: their total rain and highest level.

    Town  flooded from tick 16 to 29, with 6 ticks of notice (its lamp lit at tick 10)
          flooded at tick 77, with 6 ticks of notice (its lamp lit at tick 71)

    Water: 233 poured in = 8 stored + 24 traveling + 201 drained away

    """

  expect run_for_report(river, visit) == printed(expected)
}

test "a gate with no gauge can flood a village with its lamp dark" with scenarios {
  river = """
    tray Hills
    village Town bank 5
    channel Hills to Town delay 2 width 9 gate Dam speed 9
    channel Town to sea delay 1 width 9
    gauge Hills
    forecast 6
    """

  visit = """
    run 9
    at 1 rain Hills 18
    at 2 gate Dam 9
    """

  expected = """
    tick           1
    rain on Hills  ▇          18 in all
    Hills (g)      ▇▇▄        peak 18
      gate Dam       ▇▇▇▇▇▇▇  opened 9 of 9
    Town               ██     peak 9, bank 5
      lamp         ····XX···

    (g) has a gauge   █ over the bank   * lamp lit   ! flooded   X flooded, lamp dark

    Town  flooded from tick 5 to 6, with no notice (its lamp was dark)

    Town was harmed: flooded for 2 ticks, against 0 with no gate turned

    Water: 18 poured in = 0 stored + 0 traveling + 18 drained away

    """

  expect run_for_report(river, visit) == printed(expected)
}
