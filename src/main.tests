// Runs the real main on a simulated machine. This file has the helpers and one whole run, and
// end_to_end/ has a file of tests for each subject.
import server/scenarios { CommandResult, run_command, write_file }
import ./rivers { brook, surma, two_villages }

// Runs the scene on a machine that has the program, and no files.
pub fn on_new_machine(scene: fn()) { scenarios.run(main, autostart: false, scene) }

// Runs the program on a river, with the script on standard input.
pub fn run_program(river_text: Str, script_text: Str, options: Str) -> CommandResult {
  var outcome = CommandResult {}
  on_new_machine(() => {
    write_file("river", river_text)
    outcome = run_command("river - {options}", input: script_text)
  })

  outcome
}

pub fn run_for_report(river_text: Str, script_text: Str) -> CommandResult {
  run_program(river_text, script_text, "")
}

pub fn run_for_csv(river_text: Str, script_text: Str) -> CommandResult {
  run_program(river_text, script_text, "--csv")
}

// The outcome of a run that succeeds.
pub fn printed(stdout: Str, stderr: Str = "") -> CommandResult { CommandResult { stdout, stderr } }

// What standard error says of a line after the run's end.
pub fn late_line_message(line_number: Int, tick: Int) -> Text {
  message = "tick {tick} is after the run's end, so this line does nothing"
  "rivergate: script, line {line_number}: {message}\n"
}

// The outcome of a run that's refused.
pub fn refusal(exit_code: u8, message: Str) -> CommandResult {
  CommandResult { exit_code, stderr: "rivergate: {message}\n" }
}

const shower = "run 6\nat 1 rain Hills 10\nat 4 gate Drain 4"

test "the numbers of a run, worked by hand" with scenarios {
  expected = """
    tick,Hills level,Town level,Drain opening,Town lamp,poured,stored,traveling,drained
    1,10,0,0,0,10,10,0,0
    2,1,0,0,1,10,1,9,0
    3,0,0,0,1,10,0,10,0
    4,0,9,0,1,10,9,1,0
    5,0,8,2,1,10,8,2,0
    6,0,4,4,0,10,4,4,2

    """

  expect run_for_csv(brook, shower) == printed(expected)
}

test "the report of the same run" with scenarios {
  expected = """
    tick              1
    rain on Hills     ▇       10 in all
    Hills (g)         ▇▁      peak 10
    Town                 ██▆  peak 9, bank 5
      lamp            ·**!!·
      gate Drain (g)      ▄▇  opened 4 of 4

    (g) has a gauge   █ over the bank   * lamp lit   ! flooded   X flooded, lamp dark

    Town  flooded from tick 4 to 5, with 2 ticks of notice (its lamp lit at tick 2)

    Town was helped: flooded for 2 ticks, against 3 with no gate turned

    Water: 10 poured in = 4 stored + 4 traveling + 2 drained away

    """

  expect run_for_report(brook, shower) == printed(expected)
}

const beel = """
  tray Hills
  pond Beel
  channel Hills to Beel delay 1 width 4
  channel Beel to sea delay 1 width 6 gate Drain speed 6
  gauge Beel
  forecast 2
  """

test "orders work a drain by its pond's level, again and again" with scenarios {
  visit = """
    run 16
    when Beel above 8 gate Drain 6
    when Beel below 8 for 2 gate Drain 0
    at 1 rain Hills 4 for 16
    """

  expected = """
    tick,Hills level,Beel level,Drain opening,poured,stored,traveling,drained
    1,4,0,0,4,4,0,0
    2,4,0,0,8,4,4,0
    3,4,4,0,12,8,4,0
    4,4,8,0,16,12,4,0
    5,4,12,0,20,16,4,0
    6,4,16,0,24,20,4,0
    7,4,14,6,28,18,10,0
    8,4,12,6,32,16,10,6
    9,4,10,6,36,14,10,12
    10,4,8,6,40,12,10,18
    11,4,6,6,44,10,10,24
    12,4,4,6,48,8,10,30
    13,4,4,6,52,8,8,36
    14,4,8,0,56,12,4,40
    15,4,12,0,60,16,4,40
    16,4,16,0,64,20,4,40

    """

  expect run_for_csv(beel, visit) == printed(expected)
}

test "an order that can't be judged is refused, with its line" with scenarios {
  expect run_for_csv(two_villages, "run 9\nwhen Upper above 4 gate Cut 6")
    == refusal(1, "script, line 2: no place with a gauge is named 'Upper'")
  expect run_for_csv(beel, "run 9\nat 1 rain Hills 4\nwhen Beel lit gate Drain 6")
    == refusal(1, "script, line 3: no village is named 'Beel'")
}

test "the report lists turns, overruled turns and orders that never acted" with scenarios {
  visit = """
    run 14
    at 2 gate Cut 1
    when Hills above 0 gate Cut 2
    when Hills above 0 for 2 gate Cut 3
    when Hills above 5 for 2 gate Cut 4
    at 3 gate Cut 0
    at 1 rain Hills 6 for 3
    when Lower dark for 14 gate Cut 6
    when Lower lit gate Cut 0
    """

  expected = """
    tick            1       10
    rain on Hills   ▇▇▇             18 in all
    Hills (g)       ▇▇▇             peak 6
      gate Cut (g)    ▃             opened 2 of 6
    Upper               ▆████▇▅▃▁   peak 13, bank 8
      lamp          ·****!!!!·····
    Lower               ▂           peak 1, bank 5
      lamp          ··············

    (g) has a gauge   █ over the bank   * lamp lit   ! flooded   X flooded, lamp dark

    Upper  flooded from tick 6 to 9, with 4 ticks of notice (its lamp lit at tick 2)
    Lower  stayed dry

    tick 2: line 3 set Cut to 2
    tick 3: line 4 set Cut to 3, but line 6 overruled it
    tick 3: line 5 set Cut to 4, but line 6 overruled it
    line 8 never acted
    line 9 never acted

    The gates changed no village's time under water

    Water: 18 poured in = 0 stored + 1 traveling + 17 drained away

    """

  expect run_for_report(two_villages, visit) == printed(expected)
}

test "an at line's gate can help one village and harm another" with scenarios {
  visit = """
    run 16
    at 1 gate Cut 6
    at 2 rain Hills 12
    at 3 rain Hills 6 for 3
    """

  expected = """
    tick            1       10
    rain on Hills    ▇▄▄▄             30 in all
    Hills (g)        ▇▄▄▄             peak 12
      gate Cut (g)   ▄▇▇▇▇▇▇▇▇▇▇▇▇▇▇  opened 6 of 6
    Upper                ▆▇▇█▇▅▃▁     peak 9, bank 8
      lamp          ····****!·······
    Lower               █▆▅▅          peak 6, bank 5
      lamp          ·***!···········

    (g) has a gauge   █ over the bank   * lamp lit   ! flooded   X flooded, lamp dark

    Upper  flooded at tick 9, with 4 ticks of notice (its lamp lit at tick 5)
    Lower  flooded at tick 5, with 3 ticks of notice (its lamp lit at tick 2)

    Upper was helped: flooded for 1 tick, against 10 with no gate turned
    Lower was harmed: flooded for 1 tick, against 0 with no gate turned

    Water: 30 poured in = 0 stored + 0 traveling + 30 drained away

    """

  expect run_for_report(two_villages, visit) == printed(expected)
}

test "a village whose lamp ends lit is only saved so far" with scenarios {
  river = """
    tray Hills
    village Ghat bank 4
    channel Hills to Ghat delay 3 width 6 gate Dam speed 6 open 6
    channel Ghat to sea delay 1 width 2
    gauge Hills
    gauge Dam
    forecast 6
    """

  visit = """
    run 8
    at 2 rain Hills 12
    when Ghat dark gate Dam 0
    at 7 gate Dam 6
    """

  expected = """
    tick            1
    rain on Hills    ▇        12 in all
    Hills (g)        ▇▇▇▇▇▇▄  peak 12
      gate Dam (g)  ▇▇     ▇  opened 6 of 6
    Ghat                      peak 0, bank 4
      lamp          ······**

    (g) has a gauge   █ over the bank   * lamp lit   ! flooded   X flooded, lamp dark

    Ghat  warned from tick 7 to the end, but dry so far

    tick 2: line 3 set Dam to 0

    Ghat was saved so far: flooded for 0 ticks, against 3 with no gate turned

    Water: 12 poured in = 6 stored + 6 traveling + 0 drained away

    """

  expect run_for_report(river, visit) == printed(expected)
}

const sluice = """
  tray Hill
  channel Hill to sea delay 1 width 10 gate Sluice speed 2
  forecast 3
  """

const drained_town = """
  tray Hill
  village Town bank 8
  channel Hill to Town delay 1 width 6
  channel Town to sea delay 1 width 8 gate Drain speed 4
  gauge Hill
  gauge Town
  forecast 0
  """

test "a jammed gate keeps its opening, and water still passes" with scenarios {
  visit = """
    run 10
    at 1 rain Hill 60
    at 1 gate Sluice 10
    at 4 jam Sluice for 3
    """

  expected = """
    tick,Hill level,Sluice opening,poured,stored,traveling,drained
    1,60,0,60,60,0,0
    2,58,2,60,58,2,0
    3,54,4,60,54,4,2
    4,50,4,60,50,4,6
    5,46,4,60,46,4,10
    6,42,4,60,42,4,14
    7,36,6,60,36,6,18
    8,28,8,60,28,8,24
    9,18,10,60,18,10,32
    10,8,10,60,8,10,42

    """

  expect run_for_csv(sluice, visit) == printed(expected)
}

test "a jammed gate's handle can be set, and it goes there once it's free" with scenarios {
  visit = """
    run 10
    at 1 gate Sluice 10
    at 4 jam Sluice for 3
    at 4 gate Sluice 8
    at 5 gate Sluice 1
    at 8 jam Sluice
    """

  expected = """
    tick,Hill level,Sluice opening,poured,stored,traveling,drained
    1,0,0,0,0,0,0
    2,0,2,0,0,0,0
    3,0,4,0,0,0,0
    4,0,4,0,0,0,0
    5,0,4,0,0,0,0
    6,0,4,0,0,0,0
    7,0,2,0,0,0,0
    8,0,2,0,0,0,0
    9,0,1,0,0,0,0
    10,0,1,0,0,0,0

    """

  expect run_for_csv(sluice, visit) == printed(expected)
}

test "each gate is jammed in every tick that any of its lines covers" with scenarios {
  river = """
    tray Hill
    tray Ridge
    channel Hill to sea delay 1 width 9 gate East
    channel Ridge to sea delay 1 width 9 gate West open 9
    forecast 3
    """

  visit = """
    run 12
    at 8 jam East
    at 4 jam East for 1
    at 3 jam East for 4
    at 6 jam East for 2
    at 1 gate East 9
    at 1 gate West 0
    at ১০ jam West for 4294967295
    """

  expected = """
    tick,Hill level,Ridge level,East opening,West opening,poured,stored,traveling,drained
    1,0,0,0,9,0,0,0,0
    2,0,0,1,8,0,0,0,0
    3,0,0,1,7,0,0,0,0
    4,0,0,1,6,0,0,0,0
    5,0,0,1,5,0,0,0,0
    6,0,0,1,4,0,0,0,0
    7,0,0,1,3,0,0,0,0
    8,0,0,1,2,0,0,0,0
    9,0,0,2,1,0,0,0,0
    10,0,0,3,1,0,0,0,0
    11,0,0,4,1,0,0,0,0
    12,0,0,5,1,0,0,0,0

    """

  expect run_for_csv(river, visit) == printed(expected)
}

test "an order's turn of a jammed gate is listed as usual" with scenarios {
  visit = """
    run 14
    at 1 rain Hill 6 for 6
    when Hill above 0 gate Drain 8
    at 2 jam Drain for 4
    """

  expected = """
    tick          1       10
    rain on Hill  ▇▇▇▇▇▇          36 in all
    Hill (g)      ▇▇▇▇▇▇          peak 6
    Town (g)        ▆█████▇       peak 20, bank 8
      lamp        ···!!!!!······
      gate Drain       ▄▇▇▇▇▇▇▇▇  opened 8 of 8

    (g) has a gauge   █ over the bank   * lamp lit   ! flooded   X flooded, lamp dark

    Town  flooded from tick 4 to 8, with no notice (its lamp lit as the water came)

    tick 2: line 3 set Drain to 8

    Town was helped: flooded for 5 ticks, against 11 with no gate turned

    Water: 36 poured in = 0 stored + 0 traveling + 36 drained away

    """

  expect run_for_report(drained_town, visit) == printed(expected)
}

test "jams bring no comparison, and one after the run's end is reported" with scenarios {
  visit = """
    run 6
    at 1 rain Hill 6 for 2
    at 2 jam Drain for 3
    at 7 jam Drain
    """

  expected = """
    tick          1
    rain on Hill  ▇▇      12 in all
    Hill (g)      ▇▇      peak 6
    Town (g)        ▆███  peak 12, bank 8
      lamp        ···!!!
      gate Drain          opened 0 of 8

    (g) has a gauge   █ over the bank   * lamp lit   ! flooded   X flooded, lamp dark

    Town  flooded from tick 4 to the end, with no notice (its lamp lit as the water came)

    Water: 12 poured in = 12 stored + 0 traveling + 0 drained away

    """

  expect run_for_report(drained_town, visit) == printed(expected, stderr: late_line_message(4, 7))
}

test "a jam of no gate, or for no ticks, is refused with its line" with scenarios {
  expect run_for_csv(sluice, "run 3\nat 1 jam Hill for 2")
    == refusal(1, "script, line 2: no gate is named 'Hill'")
  expect run_for_csv(sluice, "run 3\nat 1 rain Hill 5\nat 1 jam Sluice for 0")
    == refusal(1, "script, line 3: expected a whole number from 1 to 4294967295, but found '0'")
}

test "a flood that a jam lets through is foreseen" with scenarios {
  visit = """
    run 60
    at 2 rain Barak 24 for 8
    at 5 rain Meghalaya 32 for 6
    at 8 gate Sluice 30
    at 9 jam Sluice for 40
    """

  expected = """
    tick               1       10        20        30        40        50        60
    rain on Barak       ▇▇▇▇▇▇▇▇                                                     192 in all
    Barak (g)           ▇▇▇▇▇▇▇▇                                                     peak 24
    Sylhet                     ▃▃▃▃▃▃▃▃                                              peak 24, bank 60
      lamp             ····························································
    rain on Meghalaya      ▇▇▇▇▇▇                                                    192 in all
    Meghalaya (g)          ▇▇▇▇▇▇                                                    peak 32
    Chhatak                        ▄▇▇▇▇▇▃▃▃                                         peak 56
      gate Sluice (g)                                                  ▁▁▂▂▃▃▄▄▅▅▆▆  opened 24 of 30
    Haor                                                                             peak 0
    Sunamganj                            ▃▄▅▆▇█▆▅▄▂                                  peak 112, bank 110
      lamp             ··················*****!····································
    rain on Tripura                                                                  0 in all
    Tripura                                                                          peak 0
    Habiganj (g)                                                                     peak 0, bank 30
      lamp             ····························································
    Bhairab                                       ▂▃▃▃▃▃▃▃▃▁                         peak 42, bank 120
      lamp             ····························································

    (g) has a gauge   █ over the bank   * lamp lit   ! flooded   X flooded, lamp dark

    Sylhet     stayed dry
    Sunamganj  flooded at tick 24, with 5 ticks of notice (its lamp lit at tick 19)
    Habiganj   stayed dry
    Bhairab    stayed dry

    The gates changed no village's time under water

    Water: 384 poured in = 0 stored + 0 traveling + 384 drained away

    """

  expect run_for_report(surma, visit) == printed(expected)
}

test "water that a jam kept back warns nobody once the gate is to stay shut" with scenarios {
  river = """
    tray Hills
    village Town bank 5
    channel Hills to Town delay 1 width 9 gate Dam speed 9
    gauge Hills
    gauge Dam
    forecast 9
    """

  visit = """
    run 20
    at 1 gate Dam 9
    at 2 jam Dam for 10
    at 3 rain Hills 40
    at 5 gate Dam 0
    """

  expected = """
    tick            1       10        20
    rain on Hills     ▇                   40 in all
    Hills (g)         ▇▇▇▇▇▇▇▇▇▇▇▇▇▇▇▇▇▇  peak 40
      gate Dam (g)                        opened 0 of 9
    Town                                  peak 0, bank 5
      lamp          ··**················

    (g) has a gauge   █ over the bank   * lamp lit   ! flooded   X flooded, lamp dark

    Town  warned from tick 3 to 4, but dry while it lasted

    The gates changed no village's time under water

    Water: 40 poured in = 40 stored + 0 traveling + 0 drained away

    """

  expect run_for_report(river, visit) == printed(expected)
}

test "the forecast expects a jammed gate to move in the next tick" with scenarios {
  visit = """
    run 60
    at 2 rain Barak 45 for 8
    at 5 rain Meghalaya 80 for 6
    at 8 rain Tripura 40 for 4
    at 8 gate Sluice 30
    at 9 jam Sluice for 40
    """

  expected = """
    tick               1       10        20        30        40        50        60
    rain on Barak       ▇▇▇▇▇▇▇▇                                                     360 in all
    Barak (g)           ▃▃▄▅▅▆▇▇▆▅▃▂                                                 peak 150
    Sylhet                     ▄▅▅▆▇▇███████▆▃                                       peak 96, bank 60
      lamp             ·····*********!!!!!!!·······································
    rain on Meghalaya      ▇▇▇▇▇▇                                                    480 in all
    Meghalaya (g)          ▂▃▄▅▆▇▆▅▄▃▂▁                                              peak 280
    Chhatak                        ▂▄▄▄▅▅▆▆▆▇▇▇▆▄▃▂                                  peak 144
      gate Sluice (g)                                                  ▁▁▂▂▃▃▄▄▅▅▆▆  opened 24 of 30
    Haor                                                                             peak 0
    Sunamganj                            ▃▄▅▆▇█████████████▆▃▁                       peak 230, bank 110
      lamp             ······*···*************!!!!!!!!!!!!!························
    rain on Tripura           ▇▇▇▇                                                   160 in all
    Tripura                   ▃▅▆▇▆▅▃▂                                               peak 100
    Habiganj (g)                       ▅▇█████████▇▄▁                                peak 76, bank 30
      lamp             ··················!!!!!!!!!·································
    Bhairab                                    ▁▁▁▄▄▄▄▄▅▅▅▅▆▅▅▄▄▄▃▃▃▃▃▁              peak 88, bank 120
      lamp             ····························································

    (g) has a gauge   █ over the bank   * lamp lit   ! flooded   X flooded, lamp dark

    Sylhet     flooded from tick 15 to 21, with 9 ticks of notice (its lamp lit at tick 6)
    Sunamganj  warned at tick 7, but dry while it lasted
               flooded from tick 24 to 36, with 13 ticks of notice (its lamp lit at tick 11)
    Habiganj   flooded from tick 19 to 27, with no notice (its lamp lit as the water came)
    Bhairab    stayed dry

    The gates changed no village's time under water

    Water: 1000 poured in = 0 stored + 0 traveling + 1000 drained away

    """

  expect run_for_report(surma, visit) == printed(expected)
}

const short_reach = """
  tray Hills
  village Town bank 5
  channel Hills to Town delay 1 width 9
  channel Town to sea delay 1 width 9
  gauge Hills
  forecast 9
  """

test "a second flood's notice doesn't count the first" with scenarios {
  visit = """
    run 40
    at 1 rain Hills 270
    at 32 rain Hills 9
    """

  expected = """
    tick           1       10        20        30        40
    rain on Hills  ▇                              ▁          279 in all
    Hills (g)      ▇▇▇▇▇▆▆▆▆▅▅▅▅▄▄▄▄▄▃▃▃▃▂▂▂▂▁▁▁▁ ▁          peak 270
    Town             ██████████████████████████████ █        peak 9, bank 5
      lamp         **!!!!!!!!!!!!!!!!!!!!!!!!!!!!!!*!······

    (g) has a gauge   █ over the bank   * lamp lit   ! flooded   X flooded, lamp dark

    Town  flooded from tick 3 to 32, with 2 ticks of notice (its lamp lit at tick 1)
          flooded at tick 34, with 1 tick of notice (its lamp stayed lit after the last flood)

    Water: 279 poured in = 0 stored + 0 traveling + 279 drained away

    """

  expect run_for_report(short_reach, visit) == printed(expected)
}

test "a flood that's on its way gets a line, even straight after another" with scenarios {
  visit = """
    run 4
    at 1 rain Hills 9
    at 4 rain Hills 90
    """

  expected = """
    tick           1
    rain on Hills  ▁  ▇  99 in all
    Hills (g)      ▁  ▇  peak 90
    Town             █   peak 9, bank 5
      lamp         **!*

    (g) has a gauge   █ over the bank   * lamp lit   ! flooded   X flooded, lamp dark

    Town  flooded at tick 3, with 2 ticks of notice (its lamp lit at tick 1)
          warned from tick 4 to the end, but not flooded again so far

    Water: 99 poured in = 90 stored + 9 traveling + 0 drained away

    """

  expect run_for_report(short_reach, visit) == printed(expected)
}

test "a village is only saved so far while water is still coming" with scenarios {
  river = """
    tray Hills
    pond Beel
    tray Ridge
    tray Peak
    village Town bank 5
    village Ghat bank 5
    village Bazar bank 5
    channel Hills to Beel delay 6 width 9 gate Dam speed 9 open 9
    channel Beel to Town delay 1 width 9
    channel Ridge to Ghat delay 1 width 9 gate Weir speed 9 open 9
    channel Peak to Bazar delay 1 width 9 gate Lock speed 9 open 9
    gauge Hills
    gauge Ridge
    gauge Peak
    gauge Dam
    gauge Weir
    gauge Lock
    forecast 1
    """

  visit = """
    run 12
    at 1 gate Dam 0
    at 1 gate Weir 0
    at 1 gate Lock 0
    at 1 rain Hills 18
    at 1 rain Ridge 40
    at 1 rain Peak 40
    at 10 gate Dam 9
    at 12 gate Lock 9
    """

  expected = """
    tick             1       10
    rain on Hills    ▇             18 in all
    Hills (g)        ▇▇▇▇▇▇▇▇▇▇▄   peak 18
      gate Dam (g)   ▇         ▇▇  opened 9 of 9
    Beel                           peak 0
    rain on Ridge    ▇             40 in all
    Ridge (g)        ▇▇▇▇▇▇▇▇▇▇▇▇  peak 40
      gate Weir (g)  ▇             opened 9 of 9
    rain on Peak     ▇             40 in all
    Peak (g)         ▇▇▇▇▇▇▇▇▇▇▇▇  peak 40
      gate Lock (g)  ▇             opened 9 of 9
    Town                           peak 0, bank 5
      lamp           ············
    Ghat                           peak 0, bank 5
      lamp           ············
    Bazar                          peak 0, bank 5
      lamp           ············

    (g) has a gauge   █ over the bank   * lamp lit   ! flooded   X flooded, lamp dark

    Town   stayed dry
    Ghat   stayed dry
    Bazar  stayed dry

    Town was saved so far: flooded for 0 ticks, against 3 with no gate turned
    Ghat was saved: flooded for 0 ticks, against 10 with no gate turned
    Bazar was saved so far: flooded for 0 ticks, against 10 with no gate turned

    Water: 98 poured in = 80 stored + 18 traveling + 0 drained away

    """

  expect run_for_report(river, visit) == printed(expected)
}

test "a shorter but deeper flood isn't called help" with scenarios {
  river = """
    tray Hills
    village Town bank 5
    channel Hills to Town delay 1 width 6
    channel Hills to Town delay 1 width 600 gate Cut speed 600
    channel Town to sea delay 1 width 600
    gauge Hills
    gauge Cut
    forecast 9
    """

  visit = """
    run 60
    at 1 rain Hills 300
    at 1 gate Cut 600
    """

  expected = """
    tick            1       10        20        30        40        50        60
    rain on Hills   ▇                                                             300 in all
    Hills (g)       ▇                                                             peak 300
      gate Cut (g)   ▇▇▇▇▇▇▇▇▇▇▇▇▇▇▇▇▇▇▇▇▇▇▇▇▇▇▇▇▇▇▇▇▇▇▇▇▇▇▇▇▇▇▇▇▇▇▇▇▇▇▇▇▇▇▇▇▇▇▇  opened 600 of 600
    Town              █                                                           peak 300, bank 5
      lamp          **!·························································

    (g) has a gauge   █ over the bank   * lamp lit   ! flooded   X flooded, lamp dark

    Town  flooded at tick 3, with 2 ticks of notice (its lamp lit at tick 1)

    Town had a shorter but deeper flood: flooded for 1 tick, against 50 with no gate turned; peak 300, against 6

    Water: 300 poured in = 0 stored + 0 traveling + 300 drained away

    """

  expect run_for_report(river, visit) == printed(expected)
}

test "a longer but shallower flood isn't called harm, but one just as deep is" with scenarios {
  river = """
    tray Hills
    tray Ridge
    village Town bank 5
    village Ghat bank 5
    channel Hills to Town delay 2 width 30 gate Dam speed 30 open 30
    channel Town to sea delay 1 width 30
    channel Ridge to Ghat delay 2 width 30 gate Weir speed 30 open 30
    channel Ghat to sea delay 1 width 30
    gauge Hills
    gauge Ridge
    gauge Dam
    gauge Weir
    forecast 9
    """

  visit = """
    run 16
    at 1 rain Hills 60
    at 1 rain Ridge 60
    at 1 gate Dam 10
    at 2 gate Weir 10
    """

  expected = """
    tick             1       10
    rain on Hills    ▇                 60 in all
    Hills (g)        ▇▆▅▄▃▂            peak 60
      gate Dam (g)   ▇▃▃▃▃▃▃▃▃▃▃▃▃▃▃▃  opened 30 of 30
    rain on Ridge    ▇                 60 in all
    Ridge (g)        ▇▄▃▂              peak 60
      gate Weir (g)  ▇▇▃▃▃▃▃▃▃▃▃▃▃▃▃▃  opened 30 of 30
    Town                ██████         peak 10, bank 5
      lamp           ***!!!!!!·······
    Ghat                ████           peak 30, bank 5
      lamp           ***!!!!·········

    (g) has a gauge   █ over the bank   * lamp lit   ! flooded   X flooded, lamp dark

    Town  flooded from tick 4 to 9, with 3 ticks of notice (its lamp lit at tick 1)
    Ghat  flooded from tick 4 to 7, with 3 ticks of notice (its lamp lit at tick 1)

    Town had a longer but shallower flood: flooded for 6 ticks, against 2 with no gate turned; peak 10, against 30
    Ghat was harmed: flooded for 4 ticks, against 2 with no gate turned

    Water: 120 poured in = 0 stored + 0 traveling + 120 drained away

    """

  expect run_for_report(river, visit) == printed(expected)
}
