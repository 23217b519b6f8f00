// Jammed gates, and what the lamps make of them.
import server/scenarios
import ../main { late_line_message, printed, refusal, run_for_csv, run_for_report }
import ../rivers { surma }

const sluice = """
  tray Hill
  channel Hill to sea delay 1 width 10 gate Sluice speed 2
  forecast 3
  """

const drained_town = """
  tray Hill
  village Town bank 8
  channel Hill to Town delay 1 width 6
  channel Town to sea delay 1 width 8 gate Drain speed 4
  gauge Hill
  gauge Town
  forecast 0
  """

test "a jammed gate keeps its opening, and water still passes" with scenarios {
  visit = """
    run 10
    at 1 rain Hill 60
    at 1 gate Sluice 10
    at 4 jam Sluice for 3
    """

  expected = """
    tick,Hill level,Sluice opening,poured,stored,traveling,drained
    1,60,0,60,60,0,0
    2,58,2,60,58,2,0
    3,54,4,60,54,4,2
    4,50,4,60,50,4,6
    5,46,4,60,46,4,10
    6,42,4,60,42,4,14
    7,36,6,60,36,6,18
    8,28,8,60,28,8,24
    9,18,10,60,18,10,32
    10,8,10,60,8,10,42

    """

  expect run_for_csv(sluice, visit) == printed(expected)
}

test "a jammed gate's handle can be set, and it goes there once it's free" with scenarios {
  visit = """
    run 10
    at 1 gate Sluice 10
    at 4 jam Sluice for 3
    at 4 gate Sluice 8
    at 5 gate Sluice 1
    at 8 jam Sluice
    """

  expected = """
    tick,Hill level,Sluice opening,poured,stored,traveling,drained
    1,0,0,0,0,0,0
    2,0,2,0,0,0,0
    3,0,4,0,0,0,0
    4,0,4,0,0,0,0
    5,0,4,0,0,0,0
    6,0,4,0,0,0,0
    7,0,2,0,0,0,0
    8,0,2,0,0,0,0
    9,0,1,0,0,0,0
    10,0,1,0,0,0,0

    """

  expect run_for_csv(sluice, visit) == printed(expected)
}

test "each gate is jammed in every tick that any of its lines covers" with scenarios {
  river = """
    tray Hill
    tray Ridge
    channel Hill to sea delay 1 width 9 gate East
    channel Ridge to sea delay 1 width 9 gate West open 9
    forecast 3
    """

  visit = """
    run 12
    at 8 jam East
    at 4 jam East for 1
    at 3 jam East for 4
    at 6 jam East for 2
    at 1 gate East 9
    at 1 gate West 0
    at ১০ jam West for 4294967295
    """

  expected = """
    tick,Hill level,Ridge level,East opening,West opening,poured,stored,traveling,drained
    1,0,0,0,9,0,0,0,0
    2,0,0,1,8,0,0,0,0
    3,0,0,1,7,0,0,0,0
    4,0,0,1,6,0,0,0,0
    5,0,0,1,5,0,0,0,0
    6,0,0,1,4,0,0,0,0
    7,0,0,1,3,0,0,0,0
    8,0,0,1,2,0,0,0,0
    9,0,0,2,1,0,0,0,0
    10,0,0,3,1,0,0,0,0
    11,0,0,4,1,0,0,0,0
    12,0,0,5,1,0,0,0,0

    """

  expect run_for_csv(river, visit) == printed(expected)
}

test "an order's turn of a jammed gate is listed as usual" with scenarios {
  visit = """
    run 14
    at 1 rain Hill 6 for 6
    when Hill above 0 gate Drain 8
    at 2 jam Drain for 4
    """

  expected = """
    tick          1       10
    rain on Hill  ▇▇▇▇▇▇          36 in all
    Hill (g)      ▇▇▇▇▇▇          peak 6
    Town (g)        ▆█████▇       peak 20, bank 8
      lamp        ···!!!!!······
      gate Drain       ▄▇▇▇▇▇▇▇▇  opened 8 of 8

    (g) has a gauge   █ over the bank   * lamp lit   ! flooded   X flooded, lamp dark

    Town  flooded from tick 4 to 8, with no notice (its lamp lit as the water came)

    tick 2: line 3 set Drain to 8

    Town was helped: flooded for 5 ticks, against 11 with no gate turned

    Water: 36 poured in = 0 stored + 0 traveling + 36 drained away

    """

  expect run_for_report(drained_town, visit) == printed(expected)
}

test "jams bring no comparison, and one after the run's end is reported" with scenarios {
  visit = """
    run 6
    at 1 rain Hill 6 for 2
    at 2 jam Drain for 3
    at 7 jam Drain
    """

  expected = """
    tick          1
    rain on Hill  ▇▇      12 in all
    Hill (g)      ▇▇      peak 6
    Town (g)        ▆███  peak 12, bank 8
      lamp        ···!!!
      gate Drain          opened 0 of 8

    (g) has a gauge   █ over the bank   * lamp lit   ! flooded   X flooded, lamp dark

    Town  flooded from tick 4 to the end, with no notice (its lamp lit as the water came)

    Water: 12 poured in = 12 stored + 0 traveling + 0 drained away

    """

  expect run_for_report(drained_town, visit) == printed(expected, stderr: late_line_message(4, 7))
}

test "a jam of no gate, or for no ticks, is refused with its line" with scenarios {
  expect run_for_csv(sluice, "run 3\nat 1 jam Hill for 2")
    == refusal(1, "script, line 2: no gate is named 'Hill'")
  expect run_for_csv(sluice, "run 3\nat 1 rain Hill 5\nat 1 jam Sluice for 0")
    == refusal(1, "script, line 3: expected a whole number from 1 to 4294967295, but found '0'")
}

test "a flood that a jam lets through is foreseen" with scenarios {
  visit = """
    run 60
    at 2 rain Barak 24 for 8
    at 5 rain Meghalaya 32 for 6
    at 8 gate Sluice 30
    at 9 jam Sluice for 40
    """

  expected = """
    tick               1       10        20        30        40        50        60
    rain on Barak       ▇▇▇▇▇▇▇▇                                                     192 in all
    Barak (g)           ▇▇▇▇▇▇▇▇                                                     peak 24
    Sylhet                     ▃▃▃▃▃▃▃▃                                              peak 24, bank 60
      lamp             ····························································
    rain on Meghalaya      ▇▇▇▇▇▇                                                    192 in all
    Meghalaya (g)          ▇▇▇▇▇▇                                                    peak 32
    Chhatak                        ▄▇▇▇▇▇▃▃▃                                         peak 56
      gate Sluice (g)                                                  ▁▁▂▂▃▃▄▄▅▅▆▆  opened 24 of 30
    Haor                                                                             peak 0
    Sunamganj                            ▃▄▅▆▇█▆▅▄▂                                  peak 112, bank 110
      lamp             ··················*****!····································
    rain on Tripura                                                                  0 in all
    Tripura                                                                          peak 0
    Habiganj (g)                                                                     peak 0, bank 30
      lamp             ····························································
    Bhairab                                       ▂▃▃▃▃▃▃▃▃▁                         peak 42, bank 120
      lamp             ····························································

    (g) has a gauge   █ over the bank   * lamp lit   ! flooded   X flooded, lamp dark

    Sylhet     stayed dry
    Sunamganj  flooded at tick 24, with 5 ticks of notice (its lamp lit at tick 19)
    Habiganj   stayed dry
    Bhairab    stayed dry

    The gates changed no village's time under water

    Water: 384 poured in = 0 stored + 0 traveling + 384 drained away

    """

  expect run_for_report(surma, visit) == printed(expected)
}

test "water that a jam kept back warns nobody once the gate is to stay shut" with scenarios {
  river = """
    tray Hills
    village Town bank 5
    channel Hills to Town delay 1 width 9 gate Dam speed 9
    gauge Hills
    gauge Dam
    forecast 9
    """

  visit = """
    run 20
    at 1 gate Dam 9
    at 2 jam Dam for 10
    at 3 rain Hills 40
    at 5 gate Dam 0
    """

  expected = """
    tick            1       10        20
    rain on Hills     ▇                   40 in all
    Hills (g)         ▇▇▇▇▇▇▇▇▇▇▇▇▇▇▇▇▇▇  peak 40
      gate Dam (g)                        opened 0 of 9
    Town                                  peak 0, bank 5
      lamp          ··**················

    (g) has a gauge   █ over the bank   * lamp lit   ! flooded   X flooded, lamp dark

    Town  warned from tick 3 to 4, but dry while it lasted

    The gates changed no village's time under water

    Water: 40 poured in = 40 stored + 0 traveling + 0 drained away

    """

  expect run_for_report(river, visit) == printed(expected)
}

test "the forecast expects a jammed gate to move in the next tick" with scenarios {
  visit = """
    run 60
    at 2 rain Barak 45 for 8
    at 5 rain Meghalaya 80 for 6
    at 8 rain Tripura 40 for 4
    at 8 gate Sluice 30
    at 9 jam Sluice for 40
    """

  expected = """
    tick               1       10        20        30        40        50        60
    rain on Barak       ▇▇▇▇▇▇▇▇                                                     360 in all
    Barak (g)           ▃▃▄▅▅▆▇▇▆▅▃▂                                                 peak 150
    Sylhet                     ▄▅▅▆▇▇███████▆▃                                       peak 96, bank 60
      lamp             ·····*********!!!!!!!·······································
    rain on Meghalaya      ▇▇▇▇▇▇                                                    480 in all
    Meghalaya (g)          ▂▃▄▅▆▇▆▅▄▃▂▁                                              peak 280
    Chhatak                        ▂▄▄▄▅▅▆▆▆▇▇▇▆▄▃▂                                  peak 144
      gate Sluice (g)                                                  ▁▁▂▂▃▃▄▄▅▅▆▆  opened 24 of 30
    Haor                                                                             peak 0
    Sunamganj                            ▃▄▅▆▇█████████████▆▃▁                       peak 230, bank 110
      lamp             ······*···*************!!!!!!!!!!!!!························
    rain on Tripura           ▇▇▇▇                                                   160 in all
    Tripura                   ▃▅▆▇▆▅▃▂                                               peak 100
    Habiganj (g)                       ▅▇█████████▇▄▁                                peak 76, bank 30
      lamp             ··················!!!!!!!!!·································
    Bhairab                                    ▁▁▁▄▄▄▄▄▅▅▅▅▆▅▅▄▄▄▃▃▃▃▃▁              peak 88, bank 120
      lamp             ····························································

    (g) has a gauge   █ over the bank   * lamp lit   ! flooded   X flooded, lamp dark

    Sylhet     flooded from tick 15 to 21, with 9 ticks of notice (its lamp lit at tick 6)
    Sunamganj  warned at tick 7, but dry while it lasted
               flooded from tick 24 to 36, with 13 ticks of notice (its lamp lit at tick 11)
    Habiganj   flooded from tick 19 to 27, with no notice (its lamp lit as the water came)
    Bhairab    stayed dry

    The gates changed no village's time under water

    Water: 1000 poured in = 0 stored + 0 traveling + 1000 drained away

    """

  expect run_for_report(surma, visit) == printed(expected)
}
