// Lines of a script whose tick is after the run's end.
import server/scenarios
import ../main { late_line_message, printed, refusal, run_for_csv, run_program }
import ../rivers { brook }

test "a line after the run's end is reported, but not a shower that outlasts it" with scenarios {
  river = "tray Hills\nvillage Town bank 5\nchannel Hills to Town delay 1 width 9\ngauge Hills\nforecast 3"
  expected = """
    tick,Hills level,Town level,Town lamp,poured,stored,traveling,drained
    1,0,0,0,0,0,0,0
    2,0,0,0,0,0,0,0
    3,0,0,0,0,0,0,0
    4,2,0,0,2,2,0,0

    """

  expect run_for_csv(river, "run 4\nat 11 rain Hills 9\nat 4 rain Hills 2 for 5")
    == printed(expected, stderr: late_line_message(2, 11))
}

type Tick = Int where 1 <= it <= 8
type ScriptLine = rain(Tick, ticks: Tick) | turn(Tick) | jam(Tick, ticks: Tick) | comment

test "every line is either played or reported, in the file's order" (
  lines: List<ScriptLine>,
  last_tick: Tick,
  is_csv: Bool,
) with scenarios {
  var whole = "", in_time = "", reports = ""
  for index, line in lines {
    (tick, text) = match line {
      :rain(at, ticks) => (Int(at), "at {at} rain Hills 3 for {ticks}\n")
      :turn(at) => (Int(at), "at {at} gate Drain 4\n")
      :jam(at, ticks) => (Int(at), "at {at} jam Drain for {ticks}\n")
      :comment => (0, "# at 9 rain Hills 3\n")
    }

    whole.add(text)
    if tick <= last_tick {
      in_time.add(text)
    } else {
      reports.add(late_line_message(index + 1, tick))
    }
  }

  options = if is_csv { "--csv" } else { "" }
  var played = run_program(brook, "{in_time}run {last_tick}", options).stdout

  // Any gate line brings the report's comparison, even one that comes too late to play.
  if lines.any(line => line is :turn(_)) and not in_time.contains("gate") {
    played = played.replace("Water:", "The gates changed no village's time under water\n\nWater:")
  }

  expect run_program(brook, "{whole}run {last_tick}", options) == printed(played, stderr: reports)
}

test "a mistake is reported alone, without the lines after the run's end" with scenarios {
  late = "at 4294967295 gate Drain 1"
  deluge = "at 1 rain Hills 4294967295 for 4294967294"
  expect run_for_csv(brook, "run 4\n{late}\nat 12 rain Town 2")
    == refusal(1, "script, line 3: no tray is named 'Town'")
  expect run_for_csv(brook, "run 4294967294\n{late}\n{deluge}")
    == refusal(1, "this run could have too much water to count")
  expect run_for_csv("pond A\npond A", "run 4\n{late}")
    == refusal(1, "river, line 2: the name 'A' is taken")
}
