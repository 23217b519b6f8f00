// Standing orders, and the report's list of their turns.
import server/scenarios
import ../main { printed, refusal, run_for_csv, run_for_report }
import ../rivers { two_villages }

const beel = """
  tray Hills
  pond Beel
  channel Hills to Beel delay 1 width 4
  channel Beel to sea delay 1 width 6 gate Drain speed 6
  gauge Beel
  forecast 2
  """

test "orders work a drain by its pond's level, again and again" with scenarios {
  visit = """
    run 16
    when Beel above 8 gate Drain 6
    when Beel below 8 for 2 gate Drain 0
    at 1 rain Hills 4 for 16
    """

  expected = """
    tick,Hills level,Beel level,Drain opening,poured,stored,traveling,drained
    1,4,0,0,4,4,0,0
    2,4,0,0,8,4,4,0
    3,4,4,0,12,8,4,0
    4,4,8,0,16,12,4,0
    5,4,12,0,20,16,4,0
    6,4,16,0,24,20,4,0
    7,4,14,6,28,18,10,0
    8,4,12,6,32,16,10,6
    9,4,10,6,36,14,10,12
    10,4,8,6,40,12,10,18
    11,4,6,6,44,10,10,24
    12,4,4,6,48,8,10,30
    13,4,4,6,52,8,8,36
    14,4,8,0,56,12,4,40
    15,4,12,0,60,16,4,40
    16,4,16,0,64,20,4,40

    """

  expect run_for_csv(beel, visit) == printed(expected)
}

test "the report lists turns, overruled turns and orders that never acted" with scenarios {
  visit = """
    run 14
    at 2 gate Cut 1
    when Hills above 0 gate Cut 2
    when Hills above 0 for 2 gate Cut 3
    when Hills above 5 for 2 gate Cut 4
    at 3 gate Cut 0
    at 1 rain Hills 6 for 3
    when Lower dark for 14 gate Cut 6
    when Lower lit gate Cut 0
    """

  expected = """
    tick            1       10
    rain on Hills   ▇▇▇             18 in all
    Hills (g)       ▇▇▇             peak 6
      gate Cut (g)    ▃             opened 2 of 6
    Upper               ▆████▇▅▃▁   peak 13, bank 8
      lamp          ·****!!!!·····
    Lower               ▂           peak 1, bank 5
      lamp          ··············

    (g) has a gauge   █ over the bank   * lamp lit   ! flooded   X flooded, lamp dark

    Upper  flooded from tick 6 to 9, with 4 ticks of notice (its lamp lit at tick 2)
    Lower  stayed dry

    tick 2: line 3 set Cut to 2
    tick 3: line 4 set Cut to 3, but line 6 overruled it
    tick 3: line 5 set Cut to 4, but line 6 overruled it
    line 8 never acted
    line 9 never acted

    The gates changed no village's time under water

    Water: 18 poured in = 0 stored + 1 traveling + 17 drained away

    """

  expect run_for_report(two_villages, visit) == printed(expected)
}

test "an order that can't be judged is refused, with its line" with scenarios {
  expect run_for_csv(two_villages, "run 9\nwhen Upper above 4 gate Cut 6")
    == refusal(1, "script, line 2: no place with a gauge is named 'Upper'")
  expect run_for_csv(beel, "run 9\nat 1 rain Hills 4\nwhen Beel lit gate Drain 6")
    == refusal(1, "script, line 3: no village is named 'Beel'")
}
