// The report's comparison with the same rain and no gate turned.
import server/scenarios
import ../main { printed, run_for_report }
import ../rivers { two_villages }

test "an at line's gate can help one village and harm another" with scenarios {
  visit = """
    run 16
    at 1 gate Cut 6
    at 2 rain Hills 12
    at 3 rain Hills 6 for 3
    """

  expected = """
    tick            1       10
    rain on Hills    ▇▄▄▄             30 in all
    Hills (g)        ▇▄▄▄             peak 12
      gate Cut (g)   ▄▇▇▇▇▇▇▇▇▇▇▇▇▇▇  opened 6 of 6
    Upper                ▆▇▇█▇▅▃▁     peak 9, bank 8
      lamp          ····****!·······
    Lower               █▆▅▅          peak 6, bank 5
      lamp          ·***!···········

    (g) has a gauge   █ over the bank   * lamp lit   ! flooded   X flooded, lamp dark

    Upper  flooded at tick 9, with 4 ticks of notice (its lamp lit at tick 5)
    Lower  flooded at tick 5, with 3 ticks of notice (its lamp lit at tick 2)

    Upper was helped: flooded for 1 tick, against 10 with no gate turned
    Lower was harmed: flooded for 1 tick, against 0 with no gate turned

    Water: 30 poured in = 0 stored + 0 traveling + 30 drained away

    """

  expect run_for_report(two_villages, visit) == printed(expected)
}

test "a shorter but deeper flood isn't called help" with scenarios {
  river = """
    tray Hills
    village Town bank 5
    channel Hills to Town delay 1 width 6
    channel Hills to Town delay 1 width 600 gate Cut speed 600
    channel Town to sea delay 1 width 600
    gauge Hills
    gauge Cut
    forecast 9
    """

  visit = """
    run 60
    at 1 rain Hills 300
    at 1 gate Cut 600
    """

  expected = """
    tick            1       10        20        30        40        50        60
    rain on Hills   ▇                                                             300 in all
    Hills (g)       ▇                                                             peak 300
      gate Cut (g)   ▇▇▇▇▇▇▇▇▇▇▇▇▇▇▇▇▇▇▇▇▇▇▇▇▇▇▇▇▇▇▇▇▇▇▇▇▇▇▇▇▇▇▇▇▇▇▇▇▇▇▇▇▇▇▇▇▇▇▇  opened 600 of 600
    Town              █                                                           peak 300, bank 5
      lamp          **!·························································

    (g) has a gauge   █ over the bank   * lamp lit   ! flooded   X flooded, lamp dark

    Town  flooded at tick 3, with 2 ticks of notice (its lamp lit at tick 1)

    Town had a shorter but deeper flood: flooded for 1 tick, against 50 with no gate turned; peak 300, against 6

    Water: 300 poured in = 0 stored + 0 traveling + 300 drained away

    """

  expect run_for_report(river, visit) == printed(expected)
}

test "a longer but shallower flood isn't called harm, but one just as deep is" with scenarios {
  river = """
    tray Hills
    tray Ridge
    village Town bank 5
    village Ghat bank 5
    channel Hills to Town delay 2 width 30 gate Dam speed 30 open 30
    channel Town to sea delay 1 width 30
    channel Ridge to Ghat delay 2 width 30 gate Weir speed 30 open 30
    channel Ghat to sea delay 1 width 30
    gauge Hills
    gauge Ridge
    gauge Dam
    gauge Weir
    forecast 9
    """

  visit = """
    run 16
    at 1 rain Hills 60
    at 1 rain Ridge 60
    at 1 gate Dam 10
    at 2 gate Weir 10
    """

  expected = """
    tick             1       10
    rain on Hills    ▇                 60 in all
    Hills (g)        ▇▆▅▄▃▂            peak 60
      gate Dam (g)   ▇▃▃▃▃▃▃▃▃▃▃▃▃▃▃▃  opened 30 of 30
    rain on Ridge    ▇                 60 in all
    Ridge (g)        ▇▄▃▂              peak 60
      gate Weir (g)  ▇▇▃▃▃▃▃▃▃▃▃▃▃▃▃▃  opened 30 of 30
    Town                ██████         peak 10, bank 5
      lamp           ***!!!!!!·······
    Ghat                ████           peak 30, bank 5
      lamp           ***!!!!·········

    (g) has a gauge   █ over the bank   * lamp lit   ! flooded   X flooded, lamp dark

    Town  flooded from tick 4 to 9, with 3 ticks of notice (its lamp lit at tick 1)
    Ghat  flooded from tick 4 to 7, with 3 ticks of notice (its lamp lit at tick 1)

    Town had a longer but shallower flood: flooded for 6 ticks, against 2 with no gate turned; peak 10, against 30
    Ghat was harmed: flooded for 4 ticks, against 2 with no gate turned

    Water: 120 poured in = 0 stored + 0 traveling + 120 drained away

    """

  expect run_for_report(river, visit) == printed(expected)
}

test "a village whose lamp ends lit is only saved so far" with scenarios {
  river = """
    tray Hills
    village Ghat bank 4
    channel Hills to Ghat delay 3 width 6 gate Dam speed 6 open 6
    channel Ghat to sea delay 1 width 2
    gauge Hills
    gauge Dam
    forecast 6
    """

  visit = """
    run 8
    at 2 rain Hills 12
    when Ghat dark gate Dam 0
    at 7 gate Dam 6
    """

  expected = """
    tick            1
    rain on Hills    ▇        12 in all
    Hills (g)        ▇▇▇▇▇▇▄  peak 12
      gate Dam (g)  ▇▇     ▇  opened 6 of 6
    Ghat                      peak 0, bank 4
      lamp          ······**

    (g) has a gauge   █ over the bank   * lamp lit   ! flooded   X flooded, lamp dark

    Ghat  warned from tick 7 to the end, but dry so far

    tick 2: line 3 set Dam to 0

    Ghat was saved so far: flooded for 0 ticks, against 3 with no gate turned

    Water: 12 poured in = 6 stored + 6 traveling + 0 drained away

    """

  expect run_for_report(river, visit) == printed(expected)
}

test "a village is only saved so far while water is still coming" with scenarios {
  river = """
    tray Hills
    pond Beel
    tray Ridge
    tray Peak
    village Town bank 5
    village Ghat bank 5
    village Bazar bank 5
    channel Hills to Beel delay 6 width 9 gate Dam speed 9 open 9
    channel Beel to Town delay 1 width 9
    channel Ridge to Ghat delay 1 width 9 gate Weir speed 9 open 9
    channel Peak to Bazar delay 1 width 9 gate Lock speed 9 open 9
    gauge Hills
    gauge Ridge
    gauge Peak
    gauge Dam
    gauge Weir
    gauge Lock
    forecast 1
    """

  visit = """
    run 12
    at 1 gate Dam 0
    at 1 gate Weir 0
    at 1 gate Lock 0
    at 1 rain Hills 18
    at 1 rain Ridge 40
    at 1 rain Peak 40
    at 10 gate Dam 9
    at 12 gate Lock 9
    """

  expected = """
    tick             1       10
    rain on Hills    ▇             18 in all
    Hills (g)        ▇▇▇▇▇▇▇▇▇▇▄   peak 18
      gate Dam (g)   ▇         ▇▇  opened 9 of 9
    Beel                           peak 0
    rain on Ridge    ▇             40 in all
    Ridge (g)        ▇▇▇▇▇▇▇▇▇▇▇▇  peak 40
      gate Weir (g)  ▇             opened 9 of 9
    rain on Peak     ▇             40 in all
    Peak (g)         ▇▇▇▇▇▇▇▇▇▇▇▇  peak 40
      gate Lock (g)  ▇             opened 9 of 9
    Town                           peak 0, bank 5
      lamp           ············
    Ghat                           peak 0, bank 5
      lamp           ············
    Bazar                          peak 0, bank 5
      lamp           ············

    (g) has a gauge   █ over the bank   * lamp lit   ! flooded   X flooded, lamp dark

    Town   stayed dry
    Ghat   stayed dry
    Bazar  stayed dry

    Town was saved so far: flooded for 0 ticks, against 3 with no gate turned
    Ghat was saved: flooded for 0 ticks, against 10 with no gate turned
    Bazar was saved so far: flooded for 0 ticks, against 10 with no gate turned

    Water: 98 poured in = 80 stored + 18 traveling + 0 drained away

    """

  expect run_for_report(river, visit) == printed(expected)
}

test "water below the sill of the only channel to a village isn't coming" with scenarios {
  river = """
    tray Hills
    village Town bank 5
    channel Hills to sea delay 1 width 2 gate Spill speed 2
    channel Hills to Town delay 1 width 9 sill 20
    gauge Hills
    gauge Spill
    forecast 3
    """

  visit = """
    run 12
    at 1 gate Spill 2
    at 1 rain Hills 3 for 11
    """

  expected = """
    tick              1       10
    rain on Hills     ▇▇▇▇▇▇▇▇▇▇▇   33 in all
    Hills (g)         ▂▃▃▄▄▅▅▆▆▇▇▆  peak 13
      gate Spill (g)   ▇▇▇▇▇▇▇▇▇▇▇  opened 2 of 2
    Town                            peak 0, bank 5
      lamp            ············

    (g) has a gauge   █ over the bank   * lamp lit   ! flooded   X flooded, lamp dark

    Town  stayed dry

    Town was saved: flooded for 0 ticks, against 2 with no gate turned

    Water: 33 poured in = 11 stored + 2 traveling + 20 drained away

    """

  expect run_for_report(river, visit) == printed(expected)
}
