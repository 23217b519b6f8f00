// Runs the real main on a simulated machine. This file has the helpers and one whole run, and
// end_to_end/ has a file of tests for each subject.
import server/scenarios { CommandResult, run_command, write_file }
import ./rivers { brook }

// Runs the scene on a machine that has the program, and no files.
pub fn on_new_machine(scene: fn()) { scenarios.run(main, autostart: false, scene) }

// Runs the program on a river, with the script on standard input.
pub fn run_program(river_text: Str, script_text: Str, options: Str) -> CommandResult {
  var outcome = CommandResult {}
  on_new_machine(() => {
    write_file("river", river_text)
    outcome = run_command("river - {options}", input: script_text)
  })

  outcome
}

pub fn run_for_report(river_text: Str, script_text: Str) -> CommandResult {
  run_program(river_text, script_text, "")
}

pub fn run_for_csv(river_text: Str, script_text: Str) -> CommandResult {
  run_program(river_text, script_text, "--csv")
}

// The outcome of a run that succeeds.
pub fn printed(stdout: Str, stderr: Str = "") -> CommandResult { CommandResult { stdout, stderr } }

// What standard error says of a line after the run's end.
pub fn late_line_message(line_number: Int, tick: Int) -> Text {
  message = "tick {tick} is after the run's end, so this line does nothing"
  "rivergate: script, line {line_number}: {message}\n"
}

// The outcome of a run that's refused.
pub fn refusal(exit_code: u8, message: Str) -> CommandResult {
  CommandResult { exit_code, stderr: "rivergate: {message}\n" }
}

const shower = "run 6\nat 1 rain Hills 10\nat 4 gate Drain 4"

test "the numbers of a run, worked by hand" with scenarios {
  expected = """
    tick,Hills level,Town level,Drain opening,Town lamp,poured,stored,traveling,drained
    1,10,0,0,0,10,10,0,0
    2,1,0,0,1,10,1,9,0
    3,0,0,0,1,10,0,10,0
    4,0,9,0,1,10,9,1,0
    5,0,8,2,1,10,8,2,0
    6,0,4,4,0,10,4,4,2

    """

  expect run_for_csv(brook, shower) == printed(expected)
}

test "the report of the same run" with scenarios {
  expected = """
    tick              1
    rain on Hills     ▇       10 in all
    Hills (g)         ▇▁      peak 10
    Town                 ██▆  peak 9, bank 5
      lamp            ·**!!·
      gate Drain (g)      ▄▇  opened 4 of 4

    (g) has a gauge   █ over the bank   * lamp lit   ! flooded   X flooded, lamp dark

    Town  flooded from tick 4 to 5, with 2 ticks of notice (its lamp lit at tick 2)

    Town was helped: flooded for 2 ticks, against 3 with no gate turned

    Water: 10 poured in = 4 stored + 4 traveling + 2 drained away

    """

  expect run_for_report(brook, shower) == printed(expected)
}
