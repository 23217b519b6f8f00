// Runs the real main on a simulated machine. This file has the helpers and one whole run, and
// end_to_end/ has a file of tests for each subject.
import server/scenarios { CommandResult, run_command, write_file }
import ./rivers { brook, two_villages }

// Runs the scene on a machine that has the program, and no files.
pub fn on_new_machine(scene: fn()) { scenarios.run(main, autostart: false, scene) }

// Runs the program on a river, with the script on standard input.
pub fn run_program(river_text: Str, script_text: Str, options: Str) -> CommandResult {
  var outcome = CommandResult {}
  on_new_machine(() => {
    write_file("river", river_text)
    outcome = run_command("river - {options}", input: script_text)
  })

  outcome
}

pub fn run_for_report(river_text: Str, script_text: Str) -> CommandResult {
  run_program(river_text, script_text, "")
}

pub fn run_for_csv(river_text: Str, script_text: Str) -> CommandResult {
  run_program(river_text, script_text, "--csv")
}

// The outcome of a run that succeeds.
pub fn printed(stdout: Str, stderr: Str = "") -> CommandResult { CommandResult { stdout, stderr } }

// What standard error says of a line after the run's end.
pub fn late_line_message(line_number: Int, tick: Int) -> Text {
  message = "tick {tick} is after the run's end, so this line does nothing"
  "rivergate: script, line {line_number}: {message}\n"
}

// The outcome of a run that's refused.
pub fn refusal(exit_code: u8, message: Str) -> CommandResult {
  CommandResult { exit_code, stderr: "rivergate: {message}\n" }
}

const shower = "run 6\nat 1 rain Hills 10\nat 4 gate Drain 4"

test "the numbers of a run, worked by hand" with scenarios {
  expected = """
    tick,Hills level,Town level,Drain opening,Town lamp,poured,stored,traveling,drained
    1,10,0,0,0,10,10,0,0
    2,1,0,0,1,10,1,9,0
    3,0,0,0,1,10,0,10,0
    4,0,9,0,1,10,9,1,0
    5,0,8,2,1,10,8,2,0
    6,0,4,4,0,10,4,4,2

    """

  expect run_for_csv(brook, shower) == printed(expected)
}

test "the report of the same run" with scenarios {
  expected = """
    tick              1
    rain on Hills     ▇       10 in all
    Hills (g)         ▇▁      peak 10
    Town                 ██▆  peak 9, bank 5
      lamp            ·**!!·
      gate Drain (g)      ▄▇  opened 4 of 4

    (g) has a gauge   █ over the bank   * lamp lit   ! flooded   X flooded, lamp dark

    Town  flooded from tick 4 to 5, with 2 ticks of notice (its lamp lit at tick 2)

    Town was helped: flooded for 2 ticks, against 3 with no gate turned

    Water: 10 poured in = 4 stored + 4 traveling + 2 drained away

    """

  expect run_for_report(brook, shower) == printed(expected)
}

test "an at line's gate can help one village and harm another" with scenarios {
  visit = """
    run 16
    at 1 gate Cut 6
    at 2 rain Hills 12
    at 3 rain Hills 6 for 3
    """

  expected = """
    tick            1       10
    rain on Hills    ▇▄▄▄             30 in all
    Hills (g)        ▇▄▄▄             peak 12
      gate Cut (g)   ▄▇▇▇▇▇▇▇▇▇▇▇▇▇▇  opened 6 of 6
    Upper                ▆▇▇█▇▅▃▁     peak 9, bank 8
      lamp          ····****!·······
    Lower               █▆▅▅          peak 6, bank 5
      lamp          ·***!···········

    (g) has a gauge   █ over the bank   * lamp lit   ! flooded   X flooded, lamp dark

    Upper  flooded at tick 9, with 4 ticks of notice (its lamp lit at tick 5)
    Lower  flooded at tick 5, with 3 ticks of notice (its lamp lit at tick 2)

    Upper was helped: flooded for 1 tick, against 10 with no gate turned
    Lower was harmed: flooded for 1 tick, against 0 with no gate turned

    Water: 30 poured in = 0 stored + 0 traveling + 30 drained away

    """

  expect run_for_report(two_villages, visit) == printed(expected)
}

test "a village whose lamp ends lit is only saved so far" with scenarios {
  river = """
    tray Hills
    village Ghat bank 4
    channel Hills to Ghat delay 3 width 6 gate Dam speed 6 open 6
    channel Ghat to sea delay 1 width 2
    gauge Hills
    gauge Dam
    forecast 6
    """

  visit = """
    run 8
    at 2 rain Hills 12
    when Ghat dark gate Dam 0
    at 7 gate Dam 6
    """

  expected = """
    tick            1
    rain on Hills    ▇        12 in all
    Hills (g)        ▇▇▇▇▇▇▄  peak 12
      gate Dam (g)  ▇▇     ▇  opened 6 of 6
    Ghat                      peak 0, bank 4
      lamp          ······**

    (g) has a gauge   █ over the bank   * lamp lit   ! flooded   X flooded, lamp dark

    Ghat  warned from tick 7 to the end, but dry so far

    tick 2: line 3 set Dam to 0

    Ghat was saved so far: flooded for 0 ticks, against 3 with no gate turned

    Water: 12 poured in = 6 stored + 6 traveling + 0 drained away

    """

  expect run_for_report(river, visit) == printed(expected)
}

const short_reach = """
  tray Hills
  village Town bank 5
  channel Hills to Town delay 1 width 9
  channel Town to sea delay 1 width 9
  gauge Hills
  forecast 9
  """

test "a second flood's notice doesn't count the first" with scenarios {
  visit = """
    run 40
    at 1 rain Hills 270
    at 32 rain Hills 9
    """

  expected = """
    tick           1       10        20        30        40
    rain on Hills  ▇                              ▁          279 in all
    Hills (g)      ▇▇▇▇▇▆▆▆▆▅▅▅▅▄▄▄▄▄▃▃▃▃▂▂▂▂▁▁▁▁ ▁          peak 270
    Town             ██████████████████████████████ █        peak 9, bank 5
      lamp         **!!!!!!!!!!!!!!!!!!!!!!!!!!!!!!*!······

    (g) has a gauge   █ over the bank   * lamp lit   ! flooded   X flooded, lamp dark

    Town  flooded from tick 3 to 32, with 2 ticks of notice (its lamp lit at tick 1)
          flooded at tick 34, with 1 tick of notice (its lamp stayed lit after the last flood)

    Water: 279 poured in = 0 stored + 0 traveling + 279 drained away

    """

  expect run_for_report(short_reach, visit) == printed(expected)
}

test "a flood that's on its way gets a line, even straight after another" with scenarios {
  visit = """
    run 4
    at 1 rain Hills 9
    at 4 rain Hills 90
    """

  expected = """
    tick           1
    rain on Hills  ▁  ▇  99 in all
    Hills (g)      ▁  ▇  peak 90
    Town             █   peak 9, bank 5
      lamp         **!*

    (g) has a gauge   █ over the bank   * lamp lit   ! flooded   X flooded, lamp dark

    Town  flooded at tick 3, with 2 ticks of notice (its lamp lit at tick 1)
          warned from tick 4 to the end, but not flooded again so far

    Water: 99 poured in = 90 stored + 9 traveling + 0 drained away

    """

  expect run_for_report(short_reach, visit) == printed(expected)
}

test "a village is only saved so far while water is still coming" with scenarios {
  river = """
    tray Hills
    pond Beel
    tray Ridge
    tray Peak
    village Town bank 5
    village Ghat bank 5
    village Bazar bank 5
    channel Hills to Beel delay 6 width 9 gate Dam speed 9 open 9
    channel Beel to Town delay 1 width 9
    channel Ridge to Ghat delay 1 width 9 gate Weir speed 9 open 9
    channel Peak to Bazar delay 1 width 9 gate Lock speed 9 open 9
    gauge Hills
    gauge Ridge
    gauge Peak
    gauge Dam
    gauge Weir
    gauge Lock
    forecast 1
    """

  visit = """
    run 12
    at 1 gate Dam 0
    at 1 gate Weir 0
    at 1 gate Lock 0
    at 1 rain Hills 18
    at 1 rain Ridge 40
    at 1 rain Peak 40
    at 10 gate Dam 9
    at 12 gate Lock 9
    """

  expected = """
    tick             1       10
    rain on Hills    ▇             18 in all
    Hills (g)        ▇▇▇▇▇▇▇▇▇▇▄   peak 18
      gate Dam (g)   ▇         ▇▇  opened 9 of 9
    Beel                           peak 0
    rain on Ridge    ▇             40 in all
    Ridge (g)        ▇▇▇▇▇▇▇▇▇▇▇▇  peak 40
      gate Weir (g)  ▇             opened 9 of 9
    rain on Peak     ▇             40 in all
    Peak (g)         ▇▇▇▇▇▇▇▇▇▇▇▇  peak 40
      gate Lock (g)  ▇             opened 9 of 9
    Town                           peak 0, bank 5
      lamp           ············
    Ghat                           peak 0, bank 5
      lamp           ············
    Bazar                          peak 0, bank 5
      lamp           ············

    (g) has a gauge   █ over the bank   * lamp lit   ! flooded   X flooded, lamp dark

    Town   stayed dry
    Ghat   stayed dry
    Bazar  stayed dry

    Town was saved so far: flooded for 0 ticks, against 3 with no gate turned
    Ghat was saved: flooded for 0 ticks, against 10 with no gate turned
    Bazar was saved so far: flooded for 0 ticks, against 10 with no gate turned

    Water: 98 poured in = 80 stored + 18 traveling + 0 drained away

    """

  expect run_for_report(river, visit) == printed(expected)
}

test "a shorter but deeper flood isn't called help" with scenarios {
  river = """
    tray Hills
    village Town bank 5
    channel Hills to Town delay 1 width 6
    channel Hills to Town delay 1 width 600 gate Cut speed 600
    channel Town to sea delay 1 width 600
    gauge Hills
    gauge Cut
    forecast 9
    """

  visit = """
    run 60
    at 1 rain Hills 300
    at 1 gate Cut 600
    """

  expected = """
    tick            1       10        20        30        40        50        60
    rain on Hills   ▇                                                             300 in all
    Hills (g)       ▇                                                             peak 300
      gate Cut (g)   ▇▇▇▇▇▇▇▇▇▇▇▇▇▇▇▇▇▇▇▇▇▇▇▇▇▇▇▇▇▇▇▇▇▇▇▇▇▇▇▇▇▇▇▇▇▇▇▇▇▇▇▇▇▇▇▇▇▇▇  opened 600 of 600
    Town              █                                                           peak 300, bank 5
      lamp          **!·························································

    (g) has a gauge   █ over the bank   * lamp lit   ! flooded   X flooded, lamp dark

    Town  flooded at tick 3, with 2 ticks of notice (its lamp lit at tick 1)

    Town had a shorter but deeper flood: flooded for 1 tick, against 50 with no gate turned; peak 300, against 6

    Water: 300 poured in = 0 stored + 0 traveling + 300 drained away

    """

  expect run_for_report(river, visit) == printed(expected)
}

test "a longer but shallower flood isn't called harm, but one just as deep is" with scenarios {
  river = """
    tray Hills
    tray Ridge
    village Town bank 5
    village Ghat bank 5
    channel Hills to Town delay 2 width 30 gate Dam speed 30 open 30
    channel Town to sea delay 1 width 30
    channel Ridge to Ghat delay 2 width 30 gate Weir speed 30 open 30
    channel Ghat to sea delay 1 width 30
    gauge Hills
    gauge Ridge
    gauge Dam
    gauge Weir
    forecast 9
    """

  visit = """
    run 16
    at 1 rain Hills 60
    at 1 rain Ridge 60
    at 1 gate Dam 10
    at 2 gate Weir 10
    """

  expected = """
    tick             1       10
    rain on Hills    ▇                 60 in all
    Hills (g)        ▇▆▅▄▃▂            peak 60
      gate Dam (g)   ▇▃▃▃▃▃▃▃▃▃▃▃▃▃▃▃  opened 30 of 30
    rain on Ridge    ▇                 60 in all
    Ridge (g)        ▇▄▃▂              peak 60
      gate Weir (g)  ▇▇▃▃▃▃▃▃▃▃▃▃▃▃▃▃  opened 30 of 30
    Town                ██████         peak 10, bank 5
      lamp           ***!!!!!!·······
    Ghat                ████           peak 30, bank 5
      lamp           ***!!!!·········

    (g) has a gauge   █ over the bank   * lamp lit   ! flooded   X flooded, lamp dark

    Town  flooded from tick 4 to 9, with 3 ticks of notice (its lamp lit at tick 1)
    Ghat  flooded from tick 4 to 7, with 3 ticks of notice (its lamp lit at tick 1)

    Town had a longer but shallower flood: flooded for 6 ticks, against 2 with no gate turned; peak 10, against 30
    Ghat was harmed: flooded for 4 ticks, against 2 with no gate turned

    Water: 120 poured in = 0 stored + 0 traveling + 120 drained away

    """

  expect run_for_report(river, visit) == printed(expected)
}
