// These tests run the real main on a simulated machine.
import server/scenarios { CommandResult, run_command, write_file }

const brook = """
  tray Hills
  village Town bank 5
  channel Hills to Town delay 2 width 9
  channel Town to sea delay 1 width 4 gate Drain speed 2
  gauge Hills
  gauge Drain
  forecast 2
  """

const shower = "run 6\nat 1 rain Hills 10\nat 4 gate Drain 4"

// Runs the scene on a machine that has the program, and no files.
fn on_new_machine(scene: fn()) { scenarios.run(main, autostart: false, scene) }

// Runs the program on a river, with the script on standard input.
fn run_program(river_text: Str, script_text: Str, options: Str) -> CommandResult {
  var outcome = CommandResult {}
  on_new_machine(() => {
    write_file("river", river_text)
    outcome = run_command("river - {options}", input: script_text)
  })

  outcome
}

fn run_for_report(river_text: Str, script_text: Str) -> CommandResult {
  run_program(river_text, script_text, "")
}

fn run_for_csv(river_text: Str, script_text: Str) -> CommandResult {
  run_program(river_text, script_text, "--csv")
}

// The outcome of a run that succeeds.
fn printed(stdout: Str, stderr: Str = "") -> CommandResult { CommandResult { stdout, stderr } }

fn late_line_message(line_number: Int, tick: Int) -> Text {
  message = "tick {tick} is after the run's end, so this line does nothing"
  "rivergate: script, line {line_number}: {message}\n"
}

fn refusal(exit_code: u8, message: Str) -> CommandResult {
  CommandResult { exit_code, stderr: "rivergate: {message}\n" }
}

test "the numbers of a run, worked by hand" with scenarios {
  expected = """
    tick,Hills level,Town level,Drain opening,Town lamp,poured,stored,traveling,drained
    1,10,0,0,0,10,10,0,0
    2,1,0,0,1,10,1,9,0
    3,0,0,0,1,10,0,10,0
    4,0,9,0,1,10,9,1,0
    5,0,8,2,1,10,8,2,0
    6,0,4,4,0,10,4,4,2

    """

  expect run_for_csv(brook, shower) == printed(expected)
}

test "the report of the same run" with scenarios {
  expected = """
    tick              1
    rain on Hills     ▇       10 in all
    Hills (g)         ▇▁      peak 10
    Town                 ██▆  peak 9, bank 5
      lamp            ·**!!·
      gate Drain (g)      ▄▇  opened 4 of 4

    (g) has a gauge   █ over the bank   * lamp lit   ! flooded   X flooded, lamp dark

    Town  flooded from tick 4 to 5, with 2 ticks of notice (its lamp lit at tick 2)

    Town was helped: flooded for 2 ticks, against 3 with no gate turned

    Water: 10 poured in = 4 stored + 4 traveling + 2 drained away

    """

  expect run_for_report(brook, shower) == printed(expected)
}

test "ditches don't rob the river" with scenarios {
  river = """
    tray Hills
    village Ditchside bank 2
    village Town bank 200
    channel Hills to Ditchside delay 1 width 1
    channel Hills to Ditchside delay 1 width 1
    channel Hills to Ditchside delay 1 width 1
    channel Hills to Ditchside delay 1 width 1
    channel Hills to Ditchside delay 1 width 1
    channel Hills to Town delay 1 width 100
    gauge Hills
    forecast 3
    """

  visit = "run 4\nat 1 rain Hills 5 for 3"
  expected = """
    tick,Hills level,Ditchside level,Town level,Ditchside lamp,Town lamp,poured,stored,traveling,drained
    1,5,0,0,0,0,5,5,0,0
    2,5,0,0,0,0,10,5,5,0
    3,5,0,5,0,0,15,10,5,0
    4,0,0,10,0,0,15,10,5,0

    """

  expect run_for_csv(river, visit) == printed(expected)
}

test "a fork divides by each tick's openings, after a higher sill" with scenarios {
  river = """
    tray Hills
    pond A
    pond B
    village C bank 8
    pond Spill
    channel Hills to A delay 1 width 2
    channel Hills to B delay 1 width 3
    channel Hills to C delay 1 width 5 gate G speed 3 open 5
    channel Hills to Spill delay 1 width 4 sill 7
    gauge Hills
    gauge G
    forecast 2
    """

  visit = "run 6\nat 1 rain Hills 7\nat 2 rain Hills 9\nat 3 gate G 0\nat 3 rain Hills 4 for 2"
  expected = """
    tick,Hills level,A level,B level,C level,Spill level,G opening,C lamp,poured,stored,traveling,drained
    1,7,0,0,0,0,5,0,7,7,0,0
    2,9,0,0,0,0,5,0,16,9,7,0
    3,4,1,2,4,0,5,1,20,11,9,0
    4,4,2,4,8,2,2,1,24,20,4,0
    5,0,3,6,9,2,0,1,24,20,4,0
    6,0,5,8,9,2,0,1,24,24,0,0

    """

  expect run_for_csv(river, visit) == printed(expected)
}

test "a tie goes to the place listed first, then the shorter delay, and the sea is last"
    with scenarios {
  river = """
    tray Hills
    village East bank 1
    village West bank 1
    channel Hills to sea delay 1 width 4
    channel Hills to West delay 1 width 4
    channel Hills to East delay 3 width 4
    channel Hills to East delay 1 width 4
    gauge Hills
    forecast 1
    """

  visit = "run 9\nat 1 rain Hills 1\nat 2 rain Hills 2\nat 6 rain Hills 3"
  expected = """
    tick,Hills level,East level,West level,East lamp,West lamp,poured,stored,traveling,drained
    1,1,0,0,0,0,1,1,0,0
    2,2,0,0,0,0,3,2,1,0
    3,0,1,0,1,0,3,1,2,0
    4,0,2,0,1,0,3,2,1,0
    5,0,2,0,1,0,3,2,1,0
    6,3,3,0,1,0,6,6,0,0
    7,0,3,0,1,0,6,3,3,0
    8,0,4,1,1,0,6,5,1,0
    9,0,4,1,1,0,6,5,1,0

    """

  expect run_for_csv(river, visit) == printed(expected)
}

test "a # inside a word doesn't begin a comment" with scenarios {
  river = """
    # the sluice
    tray Hills #north
    village Town bank 5
    channel Hills to Town delay 1 width 9 gate Sluice#1 open 9 # starts open
    gauge Hills
    gauge Sluice#1
    forecast 3
    """

  visit = "run 4\nat 1 rain Hills 9\nat 2 gate Sluice#1 0 #shut it"
  expected = """
    tick,Hills level,Town level,Sluice#1 opening,Town lamp,poured,stored,traveling,drained
    1,9,0,9,1,9,9,0,0
    2,0,0,9,1,9,0,9,0
    3,0,9,8,1,9,9,0,0
    4,0,9,7,1,9,9,0,0

    """

  expect run_for_csv(river, visit) == printed(expected)
}

test "a number with a # in it is refused" with scenarios {
  message = "script, line 2: expected a whole number from 0 to 4294967295, but found '9#x'"
  expect run_for_csv(brook, "run 4\nat 1 rain Hills 9#x for 3") == refusal(1, message)
}

test "Bangla numbers and pasted spaces are read, and digits in names stay as typed" with scenarios {
  river = """
    tray পাহাড়১
    village\u{a0}Town bank ১০\u{a0}# low
    channel পাহাড়১ to Town delay ২ width\u{2003}৯
    gauge পাহাড়১
    forecast ৩
    """

  expected = """
    tick,পাহাড়১ level,Town level,Town lamp,poured,stored,traveling,drained
    1,6,0,0,6,6,0,0
    2,6,0,1,12,6,6,0
    3,0,0,1,12,0,12,0
    4,0,6,1,12,6,6,0
    5,0,12,1,12,12,0,0

    """

  mixed = "script, line 2: expected a whole number from 0 to 4294967295, but found '1৪'"
  expect run_for_csv(river, "run ৫\nat ১ rain\u{a0}পাহাড়১ ৬ for 2") == printed(expected)
  expect run_for_csv(brook, "run 4\nat 1 rain Hills 1৪") == refusal(1, mixed)
  expect run_for_csv(brook, "run ৪\nat ১১ rain Hills ৯").stderr == late_line_message(2, 11)
}

test "a line after the run's end is reported, but not a shower that outlasts it" with scenarios {
  river = "tray Hills\nvillage Town bank 5\nchannel Hills to Town delay 1 width 9\ngauge Hills\nforecast 3"
  expected = """
    tick,Hills level,Town level,Town lamp,poured,stored,traveling,drained
    1,0,0,0,0,0,0,0
    2,0,0,0,0,0,0,0
    3,0,0,0,0,0,0,0
    4,2,0,0,2,2,0,0

    """

  expect run_for_csv(river, "run 4\nat 11 rain Hills 9\nat 4 rain Hills 2 for 5")
    == printed(expected, stderr: late_line_message(2, 11))
}

type Tick = Int where 1 <= it <= 8
type ScriptLine = rain(Tick, ticks: Tick) | turn(Tick) | jam(Tick, ticks: Tick) | comment

test "every line is either played or reported, in the file's order" (
  lines: List<ScriptLine>,
  last_tick: Tick,
  is_csv: Bool,
) with scenarios {
  var whole = "", in_time = "", reports = ""
  for index, line in lines {
    (tick, text) = match line {
      :rain(at, ticks) => (Int(at), "at {at} rain Hills 3 for {ticks}\n")
      :turn(at) => (Int(at), "at {at} gate Drain 4\n")
      :jam(at, ticks) => (Int(at), "at {at} jam Drain for {ticks}\n")
      :comment => (0, "# at 9 rain Hills 3\n")
    }

    whole.add(text)
    if tick <= last_tick {
      in_time.add(text)
    } else {
      reports.add(late_line_message(index + 1, tick))
    }
  }

  options = if is_csv { "--csv" } else { "" }
  var played = run_program(brook, "{in_time}run {last_tick}", options).stdout

  // Any gate line brings the report's comparison, even one that comes too late to play.
  if lines.any(line => line is :turn(_)) and not in_time.contains("gate") {
    played = played.replace("Water:", "The gates changed no village's time under water\n\nWater:")
  }

  expect run_program(brook, "{whole}run {last_tick}", options) == printed(played, stderr: reports)
}

test "a mistake is reported alone, without the lines after the run's end" with scenarios {
  late = "at 4294967295 gate Drain 1"
  deluge = "at 1 rain Hills 4294967295 for 4294967294"
  expect run_for_csv(brook, "run 4\n{late}\nat 12 rain Town 2")
    == refusal(1, "script, line 3: no tray is named 'Town'")
  expect run_for_csv(brook, "run 4294967294\n{late}\n{deluge}")
    == refusal(1, "this run could have too much water to count")
  expect run_for_csv("pond A\npond A", "run 4\n{late}")
    == refusal(1, "river, line 2: the name 'A' is taken")
}

test "bad input is refused, with its place" with scenarios {
  on_new_machine(() => {
    write_file("brook", brook)
    write_file("binary", [u8(255)])
    write_file("twins", "pond A\npond A")
    expect run_command("gone -") == refusal(2, "\"gone\": no such file or folder")
    expect run_command("brook binary") == refusal(1, "the script isn't UTF-8 text")
    expect run_command("twins -") == refusal(1, "river, line 2: the name 'A' is taken")
    expect run_command("brook -", input: "run 3\n\nat 1 rain Town 2")
      == refusal(1, "script, line 3: no tray is named 'Town'")
    expect run_command("brook -") == refusal(1, "the script needs a line such as 'run 60'")
  })
}

test "damaged files are refused or run, and never panic" (position: u16, new_byte: u8?) {
  orders = "when Town lit for 2 gate Drain 3\nwhen Hills below 5 gate Drain 1"
  events = "at 1 rain Hills 10 for 2\nat 4 gate Drain 4\nat 5 jam Drain for 2"
  var bytes = concat([brook, "|run 9\n{events}\n{orders}"])
  index = Int(position) % bytes.size
  if new_byte is some(byte) { bytes[index] = byte } else { _ = bytes.remove(index) }
  text = bytes.utf8_lossy()
  (river_text, script_text) = text.cut('|')
  river = river_file.parse(river_text) catch _ { return }
  visit = script.parse(script_text else "", river) catch _ { return }
  var rows = 0
  logbook.run(river, visit, _ => { rows += 1 })
  expect rows == 1 + visit.ticks
  expect report.run(river, visit).ends_with("drained away\n")
}

// The proofs say nothing of a run that panics, and the plain model only has small numbers.
test "the smallest and largest numbers run to the end, with the water accounted for" {
  most = Int(u32.max_value())
  (width, sill, speed) = (each(1, most), each(0, most), each(1, most))
  (bank, rain, gauge) = (each(0, most), each(1, most), each("Hills", "Town"))
  river = river_file.parse("""
    tray Hills
    village Town bank {bank}
    channel Hills to Town delay 1 width {most}
    channel Hills to Town delay 2 width {width} sill {sill} gate Sluice speed {speed}
    channel Town to sea delay 1 width {width}
    gauge {gauge}
    gauge Sluice
    forecast 4
    """)

  showers = "at 1 rain Hills {rain} for 3\nat 2 rain Hills {rain} for {most}"
  visit = script.parse("run 8\n{showers}\nat 1 gate Sluice {width}\nat 5 gate Sluice 0", river)
  var last_row = ""
  logbook.run(river, visit, row => { last_row = row.utf8_lossy() })
  numbers = last_row.trim().split(',').map(cell => cell.to_int() else panic("a cell is a number"))
  [tick, .., poured, stored, traveling, drained] = numbers else panic("a row ends with the totals")
  expect tick == 8 and poured == 10 * rain and poured == stored + traveling + drained
  expect report.run(river, visit).ends_with(
    "{poured} poured in = {stored} stored + {traveling} traveling + {drained} drained away\n"
  )
}

const beel = """
  tray Hills
  pond Beel
  channel Hills to Beel delay 1 width 4
  channel Beel to sea delay 1 width 6 gate Drain speed 6
  gauge Beel
  forecast 2
  """

const two_villages = """
  tray Hills
  village Upper bank 8
  village Lower bank 5
  channel Hills to Upper delay 3 width 6
  channel Upper to sea delay 1 width 2
  channel Hills to Lower delay 2 width 6 gate Cut speed 3
  channel Lower to sea delay 1 width 5
  gauge Hills
  gauge Cut
  forecast 8
  """

test "orders work a drain by its pond's level, again and again" with scenarios {
  visit = """
    run 16
    when Beel above 8 gate Drain 6
    when Beel below 8 for 2 gate Drain 0
    at 1 rain Hills 4 for 16
    """

  expected = """
    tick,Hills level,Beel level,Drain opening,poured,stored,traveling,drained
    1,4,0,0,4,4,0,0
    2,4,0,0,8,4,4,0
    3,4,4,0,12,8,4,0
    4,4,8,0,16,12,4,0
    5,4,12,0,20,16,4,0
    6,4,16,0,24,20,4,0
    7,4,14,6,28,18,10,0
    8,4,12,6,32,16,10,6
    9,4,10,6,36,14,10,12
    10,4,8,6,40,12,10,18
    11,4,6,6,44,10,10,24
    12,4,4,6,48,8,10,30
    13,4,4,6,52,8,8,36
    14,4,8,0,56,12,4,40
    15,4,12,0,60,16,4,40
    16,4,16,0,64,20,4,40

    """

  expect run_for_csv(beel, visit) == printed(expected)
}

test "an order that can't be judged is refused, with its line" with scenarios {
  expect run_for_csv(two_villages, "run 9\nwhen Upper above 4 gate Cut 6")
    == refusal(1, "script, line 2: no place with a gauge is named 'Upper'")
  expect run_for_csv(beel, "run 9\nat 1 rain Hills 4\nwhen Beel lit gate Drain 6")
    == refusal(1, "script, line 3: no village is named 'Beel'")
}

test "the report lists turns, overruled turns and orders that never acted" with scenarios {
  visit = """
    run 14
    at 2 gate Cut 1
    when Hills above 0 gate Cut 2
    when Hills above 0 for 2 gate Cut 3
    when Hills above 5 for 2 gate Cut 4
    at 3 gate Cut 0
    at 1 rain Hills 6 for 3
    when Lower dark for 14 gate Cut 6
    when Lower lit gate Cut 0
    """

  expected = """
    tick            1       10
    rain on Hills   ▇▇▇             18 in all
    Hills (g)       ▇▇▇             peak 6
      gate Cut (g)    ▃             opened 2 of 6
    Upper               ▆████▇▅▃▁   peak 13, bank 8
      lamp          ·****!!!!·····
    Lower               ▂           peak 1, bank 5
      lamp          ··············

    (g) has a gauge   █ over the bank   * lamp lit   ! flooded   X flooded, lamp dark

    Upper  flooded from tick 6 to 9, with 4 ticks of notice (its lamp lit at tick 2)
    Lower  stayed dry

    tick 2: line 3 set Cut to 2
    tick 3: line 4 set Cut to 3, but line 6 overruled it
    tick 3: line 5 set Cut to 4, but line 6 overruled it
    line 8 never acted
    line 9 never acted

    The gates changed no village's time under water

    Water: 18 poured in = 0 stored + 1 traveling + 17 drained away

    """

  expect run_for_report(two_villages, visit) == printed(expected)
}

test "an at line's gate can help one village and harm another" with scenarios {
  visit = """
    run 16
    at 1 gate Cut 6
    at 2 rain Hills 12
    at 3 rain Hills 6 for 3
    """

  expected = """
    tick            1       10
    rain on Hills    ▇▄▄▄             30 in all
    Hills (g)        ▇▄▄▄             peak 12
      gate Cut (g)   ▄▇▇▇▇▇▇▇▇▇▇▇▇▇▇  opened 6 of 6
    Upper                ▆▇▇█▇▅▃▁     peak 9, bank 8
      lamp          ····****!·······
    Lower               █▆▅▅          peak 6, bank 5
      lamp          ·***!···········

    (g) has a gauge   █ over the bank   * lamp lit   ! flooded   X flooded, lamp dark

    Upper  flooded at tick 9, with 4 ticks of notice (its lamp lit at tick 5)
    Lower  flooded at tick 5, with 3 ticks of notice (its lamp lit at tick 2)

    Upper was helped: flooded for 1 tick, against 10 with no gate turned
    Lower was harmed: flooded for 1 tick, against 0 with no gate turned

    Water: 30 poured in = 0 stored + 0 traveling + 30 drained away

    """

  expect run_for_report(two_villages, visit) == printed(expected)
}

test "a village whose lamp ends lit is only saved so far" with scenarios {
  river = """
    tray Hills
    village Ghat bank 4
    channel Hills to Ghat delay 3 width 6 gate Dam speed 6 open 6
    channel Ghat to sea delay 1 width 2
    gauge Hills
    gauge Dam
    forecast 6
    """

  visit = """
    run 8
    at 2 rain Hills 12
    when Ghat dark gate Dam 0
    at 7 gate Dam 6
    """

  expected = """
    tick            1
    rain on Hills    ▇        12 in all
    Hills (g)        ▇▇▇▇▇▇▄  peak 12
      gate Dam (g)  ▇▇     ▇  opened 6 of 6
    Ghat                      peak 0, bank 4
      lamp          ······**

    (g) has a gauge   █ over the bank   * lamp lit   ! flooded   X flooded, lamp dark

    Ghat  warned from tick 7 to the end, but dry so far

    tick 2: line 3 set Dam to 0

    Ghat was saved so far: flooded for 0 ticks, against 3 with no gate turned

    Water: 12 poured in = 6 stored + 6 traveling + 0 drained away

    """

  expect run_for_report(river, visit) == printed(expected)
}

test "the words of an order can all be names" with scenarios {
  river = """
    tray when
    village lit bank ৯
    channel when to lit delay 2 width 5
    channel lit to sea delay 1 width 4 gate for speed 2
    gauge when
    gauge lit
    forecast 5
    """

  visit = """
    when lit lit for ২ gate for ৪
    run 10
    at 1 rain when 5 for 2
    when lit above ৯ gate for 0 # never
    """

  expected = """
    tick          1       10
    rain on when  ▇▇          10 in all
    when (g)      ▇▇          peak 5
    lit (g)          ▄▇▄      peak 8, bank 9
      lamp        ·***······
      gate for        ▄▇▇▇▇▇  opened 4 of 4

    (g) has a gauge   █ over the bank   * lamp lit   ! flooded   X flooded, lamp dark

    lit  warned from tick 2 to 4, but dry while it lasted

    tick 4: line 1 set for to 4
    line 4 never acted

    lit was saved: flooded for 0 ticks, against 6 with no gate turned

    Water: 10 poured in = 0 stored + 0 traveling + 10 drained away

    """

  expect run_for_report(river, visit) == printed(expected)
}

const sluice = """
  tray Hill
  channel Hill to sea delay 1 width 10 gate Sluice speed 2
  forecast 3
  """

const drained_town = """
  tray Hill
  village Town bank 8
  channel Hill to Town delay 1 width 6
  channel Town to sea delay 1 width 8 gate Drain speed 4
  gauge Hill
  gauge Town
  forecast 0
  """

test "a jammed gate keeps its opening, and water still passes" with scenarios {
  visit = """
    run 10
    at 1 rain Hill 60
    at 1 gate Sluice 10
    at 4 jam Sluice for 3
    """

  expected = """
    tick,Hill level,Sluice opening,poured,stored,traveling,drained
    1,60,0,60,60,0,0
    2,58,2,60,58,2,0
    3,54,4,60,54,4,2
    4,50,4,60,50,4,6
    5,46,4,60,46,4,10
    6,42,4,60,42,4,14
    7,36,6,60,36,6,18
    8,28,8,60,28,8,24
    9,18,10,60,18,10,32
    10,8,10,60,8,10,42

    """

  expect run_for_csv(sluice, visit) == printed(expected)
}

test "a jammed gate's handle can be set, and it goes there once it's free" with scenarios {
  visit = """
    run 10
    at 1 gate Sluice 10
    at 4 jam Sluice for 3
    at 4 gate Sluice 8
    at 5 gate Sluice 1
    at 8 jam Sluice
    """

  expected = """
    tick,Hill level,Sluice opening,poured,stored,traveling,drained
    1,0,0,0,0,0,0
    2,0,2,0,0,0,0
    3,0,4,0,0,0,0
    4,0,4,0,0,0,0
    5,0,4,0,0,0,0
    6,0,4,0,0,0,0
    7,0,2,0,0,0,0
    8,0,2,0,0,0,0
    9,0,1,0,0,0,0
    10,0,1,0,0,0,0

    """

  expect run_for_csv(sluice, visit) == printed(expected)
}

test "each gate is jammed in every tick that any of its lines covers" with scenarios {
  river = """
    tray Hill
    tray Ridge
    channel Hill to sea delay 1 width 9 gate East
    channel Ridge to sea delay 1 width 9 gate West open 9
    forecast 3
    """

  visit = """
    run 12
    at 8 jam East
    at 4 jam East for 1
    at 3 jam East for 4
    at 6 jam East for 2
    at 1 gate East 9
    at 1 gate West 0
    at ১০ jam West for 4294967295
    """

  expected = """
    tick,Hill level,Ridge level,East opening,West opening,poured,stored,traveling,drained
    1,0,0,0,9,0,0,0,0
    2,0,0,1,8,0,0,0,0
    3,0,0,1,7,0,0,0,0
    4,0,0,1,6,0,0,0,0
    5,0,0,1,5,0,0,0,0
    6,0,0,1,4,0,0,0,0
    7,0,0,1,3,0,0,0,0
    8,0,0,1,2,0,0,0,0
    9,0,0,2,1,0,0,0,0
    10,0,0,3,1,0,0,0,0
    11,0,0,4,1,0,0,0,0
    12,0,0,5,1,0,0,0,0

    """

  expect run_for_csv(river, visit) == printed(expected)
}

test "an order's turn of a jammed gate is listed as usual" with scenarios {
  visit = """
    run 14
    at 1 rain Hill 6 for 6
    when Hill above 0 gate Drain 8
    at 2 jam Drain for 4
    """

  expected = """
    tick          1       10
    rain on Hill  ▇▇▇▇▇▇          36 in all
    Hill (g)      ▇▇▇▇▇▇          peak 6
    Town (g)        ▆█████▇       peak 20, bank 8
      lamp        ···!!!!!······
      gate Drain       ▄▇▇▇▇▇▇▇▇  opened 8 of 8

    (g) has a gauge   █ over the bank   * lamp lit   ! flooded   X flooded, lamp dark

    Town  flooded from tick 4 to 8, with no notice (its lamp lit as the water came)

    tick 2: line 3 set Drain to 8

    Town was helped: flooded for 5 ticks, against 11 with no gate turned

    Water: 36 poured in = 0 stored + 0 traveling + 36 drained away

    """

  expect run_for_report(drained_town, visit) == printed(expected)
}

test "jams bring no comparison, and one after the run's end is reported" with scenarios {
  visit = """
    run 6
    at 1 rain Hill 6 for 2
    at 2 jam Drain for 3
    at 7 jam Drain
    """

  expected = """
    tick          1
    rain on Hill  ▇▇      12 in all
    Hill (g)      ▇▇      peak 6
    Town (g)        ▆███  peak 12, bank 8
      lamp        ···!!!
      gate Drain          opened 0 of 8

    (g) has a gauge   █ over the bank   * lamp lit   ! flooded   X flooded, lamp dark

    Town  flooded from tick 4 to the end, with no notice (its lamp lit as the water came)

    Water: 12 poured in = 12 stored + 0 traveling + 0 drained away

    """

  expect run_for_report(drained_town, visit) == printed(expected, stderr: late_line_message(4, 7))
}

test "a jam of no gate, or for no ticks, is refused with its line" with scenarios {
  expect run_for_csv(sluice, "run 3\nat 1 jam Hill for 2")
    == refusal(1, "script, line 2: no gate is named 'Hill'")
  expect run_for_csv(sluice, "run 3\nat 1 rain Hill 5\nat 1 jam Sluice for 0")
    == refusal(1, "script, line 3: expected a whole number from 1 to 4294967295, but found '0'")
}

const surma: Str = embed "../examples/surma.river"

test "a flood that a jam lets through is foreseen" with scenarios {
  visit = """
    run 60
    at 2 rain Barak 24 for 8
    at 5 rain Meghalaya 32 for 6
    at 8 gate Sluice 30
    at 9 jam Sluice for 40
    """

  expected = """
    tick               1       10        20        30        40        50        60
    rain on Barak       ▇▇▇▇▇▇▇▇                                                     192 in all
    Barak (g)           ▇▇▇▇▇▇▇▇                                                     peak 24
    Sylhet                     ▃▃▃▃▃▃▃▃                                              peak 24, bank 60
      lamp             ····························································
    rain on Meghalaya      ▇▇▇▇▇▇                                                    192 in all
    Meghalaya (g)          ▇▇▇▇▇▇                                                    peak 32
    Chhatak                        ▄▇▇▇▇▇▃▃▃                                         peak 56
      gate Sluice (g)                                                  ▁▁▂▂▃▃▄▄▅▅▆▆  opened 24 of 30
    Haor                                                                             peak 0
    Sunamganj                            ▃▄▅▆▇█▆▅▄▂                                  peak 112, bank 110
      lamp             ··················*****!····································
    rain on Tripura                                                                  0 in all
    Tripura                                                                          peak 0
    Habiganj (g)                                                                     peak 0, bank 30
      lamp             ····························································
    Bhairab                                       ▂▃▃▃▃▃▃▃▃▁                         peak 42, bank 120
      lamp             ····························································

    (g) has a gauge   █ over the bank   * lamp lit   ! flooded   X flooded, lamp dark

    Sylhet     stayed dry
    Sunamganj  flooded at tick 24, with 5 ticks of notice (its lamp lit at tick 19)
    Habiganj   stayed dry
    Bhairab    stayed dry

    The gates changed no village's time under water

    Water: 384 poured in = 0 stored + 0 traveling + 384 drained away

    """

  expect run_for_report(surma, visit) == printed(expected)
}

test "water that a jam kept back warns nobody once the gate is to stay shut" with scenarios {
  river = """
    tray Hills
    village Town bank 5
    channel Hills to Town delay 1 width 9 gate Dam speed 9
    gauge Hills
    gauge Dam
    forecast 9
    """

  visit = """
    run 20
    at 1 gate Dam 9
    at 2 jam Dam for 10
    at 3 rain Hills 40
    at 5 gate Dam 0
    """

  expected = """
    tick            1       10        20
    rain on Hills     ▇                   40 in all
    Hills (g)         ▇▇▇▇▇▇▇▇▇▇▇▇▇▇▇▇▇▇  peak 40
      gate Dam (g)                        opened 0 of 9
    Town                                  peak 0, bank 5
      lamp          ··**················

    (g) has a gauge   █ over the bank   * lamp lit   ! flooded   X flooded, lamp dark

    Town  warned from tick 3 to 4, but dry while it lasted

    The gates changed no village's time under water

    Water: 40 poured in = 40 stored + 0 traveling + 0 drained away

    """

  expect run_for_report(river, visit) == printed(expected)
}

test "the forecast expects a jammed gate to move in the next tick" with scenarios {
  visit = """
    run 60
    at 2 rain Barak 45 for 8
    at 5 rain Meghalaya 80 for 6
    at 8 rain Tripura 40 for 4
    at 8 gate Sluice 30
    at 9 jam Sluice for 40
    """

  expected = """
    tick               1       10        20        30        40        50        60
    rain on Barak       ▇▇▇▇▇▇▇▇                                                     360 in all
    Barak (g)           ▃▃▄▅▅▆▇▇▆▅▃▂                                                 peak 150
    Sylhet                     ▄▅▅▆▇▇███████▆▃                                       peak 96, bank 60
      lamp             ·····*********!!!!!!!·······································
    rain on Meghalaya      ▇▇▇▇▇▇                                                    480 in all
    Meghalaya (g)          ▂▃▄▅▆▇▆▅▄▃▂▁                                              peak 280
    Chhatak                        ▂▄▄▄▅▅▆▆▆▇▇▇▆▄▃▂                                  peak 144
      gate Sluice (g)                                                  ▁▁▂▂▃▃▄▄▅▅▆▆  opened 24 of 30
    Haor                                                                             peak 0
    Sunamganj                            ▃▄▅▆▇█████████████▆▃▁                       peak 230, bank 110
      lamp             ······*···*************!!!!!!!!!!!!!························
    rain on Tripura           ▇▇▇▇                                                   160 in all
    Tripura                   ▃▅▆▇▆▅▃▂                                               peak 100
    Habiganj (g)                       ▅▇█████████▇▄▁                                peak 76, bank 30
      lamp             ··················!!!!!!!!!·································
    Bhairab                                    ▁▁▁▄▄▄▄▄▅▅▅▅▆▅▅▄▄▄▃▃▃▃▃▁              peak 88, bank 120
      lamp             ····························································

    (g) has a gauge   █ over the bank   * lamp lit   ! flooded   X flooded, lamp dark

    Sylhet     flooded from tick 15 to 21, with 9 ticks of notice (its lamp lit at tick 6)
    Sunamganj  warned at tick 7, but dry while it lasted
               flooded from tick 24 to 36, with 13 ticks of notice (its lamp lit at tick 11)
    Habiganj   flooded from tick 19 to 27, with no notice (its lamp lit as the water came)
    Bhairab    stayed dry

    The gates changed no village's time under water

    Water: 1000 poured in = 0 stored + 0 traveling + 1000 drained away

    """

  expect run_for_report(surma, visit) == printed(expected)
}

const short_reach = """
  tray Hills
  village Town bank 5
  channel Hills to Town delay 1 width 9
  channel Town to sea delay 1 width 9
  gauge Hills
  forecast 9
  """

test "a second flood's notice doesn't count the first" with scenarios {
  visit = """
    run 40
    at 1 rain Hills 270
    at 32 rain Hills 9
    """

  expected = """
    tick           1       10        20        30        40
    rain on Hills  ▇                              ▁          279 in all
    Hills (g)      ▇▇▇▇▇▆▆▆▆▅▅▅▅▄▄▄▄▄▃▃▃▃▂▂▂▂▁▁▁▁ ▁          peak 270
    Town             ██████████████████████████████ █        peak 9, bank 5
      lamp         **!!!!!!!!!!!!!!!!!!!!!!!!!!!!!!*!······

    (g) has a gauge   █ over the bank   * lamp lit   ! flooded   X flooded, lamp dark

    Town  flooded from tick 3 to 32, with 2 ticks of notice (its lamp lit at tick 1)
          flooded at tick 34, with 1 tick of notice (its lamp stayed lit after the last flood)

    Water: 279 poured in = 0 stored + 0 traveling + 279 drained away

    """

  expect run_for_report(short_reach, visit) == printed(expected)
}

test "a flood that's on its way gets a line, even straight after another" with scenarios {
  visit = """
    run 4
    at 1 rain Hills 9
    at 4 rain Hills 90
    """

  expected = """
    tick           1
    rain on Hills  ▁  ▇  99 in all
    Hills (g)      ▁  ▇  peak 90
    Town             █   peak 9, bank 5
      lamp         **!*

    (g) has a gauge   █ over the bank   * lamp lit   ! flooded   X flooded, lamp dark

    Town  flooded at tick 3, with 2 ticks of notice (its lamp lit at tick 1)
          warned from tick 4 to the end, but not flooded again so far

    Water: 99 poured in = 90 stored + 9 traveling + 0 drained away

    """

  expect run_for_report(short_reach, visit) == printed(expected)
}

test "a village is only saved so far while water is still coming" with scenarios {
  river = """
    tray Hills
    pond Beel
    tray Ridge
    tray Peak
    village Town bank 5
    village Ghat bank 5
    village Bazar bank 5
    channel Hills to Beel delay 6 width 9 gate Dam speed 9 open 9
    channel Beel to Town delay 1 width 9
    channel Ridge to Ghat delay 1 width 9 gate Weir speed 9 open 9
    channel Peak to Bazar delay 1 width 9 gate Lock speed 9 open 9
    gauge Hills
    gauge Ridge
    gauge Peak
    gauge Dam
    gauge Weir
    gauge Lock
    forecast 1
    """

  visit = """
    run 12
    at 1 gate Dam 0
    at 1 gate Weir 0
    at 1 gate Lock 0
    at 1 rain Hills 18
    at 1 rain Ridge 40
    at 1 rain Peak 40
    at 10 gate Dam 9
    at 12 gate Lock 9
    """

  expected = """
    tick             1       10
    rain on Hills    ▇             18 in all
    Hills (g)        ▇▇▇▇▇▇▇▇▇▇▄   peak 18
      gate Dam (g)   ▇         ▇▇  opened 9 of 9
    Beel                           peak 0
    rain on Ridge    ▇             40 in all
    Ridge (g)        ▇▇▇▇▇▇▇▇▇▇▇▇  peak 40
      gate Weir (g)  ▇             opened 9 of 9
    rain on Peak     ▇             40 in all
    Peak (g)         ▇▇▇▇▇▇▇▇▇▇▇▇  peak 40
      gate Lock (g)  ▇             opened 9 of 9
    Town                           peak 0, bank 5
      lamp           ············
    Ghat                           peak 0, bank 5
      lamp           ············
    Bazar                          peak 0, bank 5
      lamp           ············

    (g) has a gauge   █ over the bank   * lamp lit   ! flooded   X flooded, lamp dark

    Town   stayed dry
    Ghat   stayed dry
    Bazar  stayed dry

    Town was saved so far: flooded for 0 ticks, against 3 with no gate turned
    Ghat was saved: flooded for 0 ticks, against 10 with no gate turned
    Bazar was saved so far: flooded for 0 ticks, against 10 with no gate turned

    Water: 98 poured in = 80 stored + 18 traveling + 0 drained away

    """

  expect run_for_report(river, visit) == printed(expected)
}

test "a shorter but deeper flood isn't called help" with scenarios {
  river = """
    tray Hills
    village Town bank 5
    channel Hills to Town delay 1 width 6
    channel Hills to Town delay 1 width 600 gate Cut speed 600
    channel Town to sea delay 1 width 600
    gauge Hills
    gauge Cut
    forecast 9
    """

  visit = """
    run 60
    at 1 rain Hills 300
    at 1 gate Cut 600
    """

  expected = """
    tick            1       10        20        30        40        50        60
    rain on Hills   ▇                                                             300 in all
    Hills (g)       ▇                                                             peak 300
      gate Cut (g)   ▇▇▇▇▇▇▇▇▇▇▇▇▇▇▇▇▇▇▇▇▇▇▇▇▇▇▇▇▇▇▇▇▇▇▇▇▇▇▇▇▇▇▇▇▇▇▇▇▇▇▇▇▇▇▇▇▇▇▇  opened 600 of 600
    Town              █                                                           peak 300, bank 5
      lamp          **!·························································

    (g) has a gauge   █ over the bank   * lamp lit   ! flooded   X flooded, lamp dark

    Town  flooded at tick 3, with 2 ticks of notice (its lamp lit at tick 1)

    Town had a shorter but deeper flood: flooded for 1 tick, against 50 with no gate turned; peak 300, against 6

    Water: 300 poured in = 0 stored + 0 traveling + 300 drained away

    """

  expect run_for_report(river, visit) == printed(expected)
}

test "a longer but shallower flood isn't called harm, but one just as deep is" with scenarios {
  river = """
    tray Hills
    tray Ridge
    village Town bank 5
    village Ghat bank 5
    channel Hills to Town delay 2 width 30 gate Dam speed 30 open 30
    channel Town to sea delay 1 width 30
    channel Ridge to Ghat delay 2 width 30 gate Weir speed 30 open 30
    channel Ghat to sea delay 1 width 30
    gauge Hills
    gauge Ridge
    gauge Dam
    gauge Weir
    forecast 9
    """

  visit = """
    run 16
    at 1 rain Hills 60
    at 1 rain Ridge 60
    at 1 gate Dam 10
    at 2 gate Weir 10
    """

  expected = """
    tick             1       10
    rain on Hills    ▇                 60 in all
    Hills (g)        ▇▆▅▄▃▂            peak 60
      gate Dam (g)   ▇▃▃▃▃▃▃▃▃▃▃▃▃▃▃▃  opened 30 of 30
    rain on Ridge    ▇                 60 in all
    Ridge (g)        ▇▄▃▂              peak 60
      gate Weir (g)  ▇▇▃▃▃▃▃▃▃▃▃▃▃▃▃▃  opened 30 of 30
    Town                ██████         peak 10, bank 5
      lamp           ***!!!!!!·······
    Ghat                ████           peak 30, bank 5
      lamp           ***!!!!·········

    (g) has a gauge   █ over the bank   * lamp lit   ! flooded   X flooded, lamp dark

    Town  flooded from tick 4 to 9, with 3 ticks of notice (its lamp lit at tick 1)
    Ghat  flooded from tick 4 to 7, with 3 ticks of notice (its lamp lit at tick 1)

    Town had a longer but shallower flood: flooded for 6 ticks, against 2 with no gate turned; peak 10, against 30
    Ghat was harmed: flooded for 4 ticks, against 2 with no gate turned

    Water: 120 poured in = 0 stored + 0 traveling + 120 drained away

    """

  expect run_for_report(river, visit) == printed(expected)
}
