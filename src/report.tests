import ./csv_output
import ./flood_history { history_of }
import ./model { World }
import ./river_file
import ./rivers { surma }

test "a village's story has every kind of line, in order of time" {
  marks = "*.**!!.!.XX.**"
  expect story(FloodHistory(), 1) == ["stayed dry"]
  expect story(history_of(marks), marks.size) == [
    "warned at tick 1, but dry while it lasted",
    "flooded from tick 5 to 6, with 2 ticks of notice (its lamp lit at tick 3)",
    "flooded at tick 8, with no notice (its lamp lit as the water came)",
    "flooded from tick 10 to 11, with no notice (its lamp was dark)",
    "warned from tick 13 to the end, but not flooded again so far",
  ]
}

test "a village that has been flooded is never called dry so far" {
  expect story(history_of("!*.*"), 4) == [
    "flooded at tick 1, with no notice (its lamp lit as the water came)",
    "warned at tick 2, but dry while it lasted",
    "warned from tick 4 to the end, but not flooded again so far",
  ]
}

// Generated rivers seldom flood a village twice, so this draws the lamp and the floods directly.
test "any history of lamps and floods is told as the plain model tells it" (
  lit: [Bool; model.run_ticks],
  flooded: [Bool; model.run_ticks],
) {
  var history = FloodHistory()
  for at, is_lit in lit { history.record(is_lit, flooded[at]) }
  expect story(history, model.run_ticks) == model.story(lit, flooded)
}

fn report(river_text: Str, script_text: Str) -> Text {
  river = river_file.parse(river_text)
  run(river, script.parse(script_text, river))
}

// Returns the rest of each line that has this label.
fn after_each(chart: Str, label: Str) -> List<Text> {
  chart.lines().filter_map(line => line.cut_text(label).1).map(rest => copy rest.trim())
}

test "the report's lamps, peaks, notices and totals match the plain model" (world: World) {
  expected = world.expected_report()
  (chart, ending) = report(world.river_text(), world.script_text()).cut_text("lamp dark\n\n")
  expect ending == expected.ending
  expect after_each(chart, "  lamp") == expected.lamps
  expect after_each(chart, "  peak") == expected.peaks
}

// Generated gates seldom save a village, so this judges every tick as if they had.
test "whenever a run ends, a dry village is saved just if the plain model finds it safe" (
  world: World,
) {
  river = river_file.parse(world.river_text())
  visit = script.parse(world.script_text(), river)
  is_safe = world.expected_safety()
  var real = RealRun(river, visit.orders)
  visit.play((tick, edit actions) => {
    real.tick(edit actions)
    for village, found in verdicts(real, [Toll { flooded_ticks: 1, peak: 99 }; 2]) {
      if real.tolls[village].flooded_ticks > 0 { continue }
      expect found == if is_safe[tick - 1][village] { Verdict.saved } else { :saved_so_far }
    }
  })
}

// Puts `at` lines in the place of each order, for the turns that the report says that it made.
fn with_orders_written_out(script_text: Str, report_text: Str) -> Text {
  var text = ""
  for index, line in script_text.lines() {
    if not line.starts_with("when") { text.add("{line}\n") }
    for entry in report_text.lines() {
      if entry.cut(',').0.split(' ').list()
            is ["tick", tick, "line", number, "set", gate, "to", handle]
          and number.to_int() == index + 1 {
        text.add("at {tick.trim_suffix(":")} gate {gate} {handle}\n")
      }
    }
  }

  text
}

// Returns the CSV, and the report's chart and notices.
fn all_but_the_gates_sections(river_text: Str, script_text: Str) -> Text {
  river = river_file.parse(river_text)
  var shown = ""
  csv_output.run(river, script.parse(script_text, river), row => shown.add(row.utf8_lossy()))
  shown + report(river_text, script_text).split_text("\n\n").list()[..3].join("\n\n")
}

test "writing the orders' turns as at lines changes no level, opening, lamp or notice" (
  world: World,
) {
  (river, ordered) = (world.river_text(), world.script_text())
  written_out = with_orders_written_out(ordered, report(river, ordered))
  expect all_but_the_gates_sections(river, written_out)
    == all_but_the_gates_sections(river, ordered)
}

// The dam spreads one cloudburst over more ticks or fewer, which generated rivers seldom do.
test "the comparison agrees with the charts of both runs, on length and on depth" {
  river = """
    tray Hills
    village Town bank 3
    channel Hills to Town delay 1 width 12 gate Dam speed 12 open {each(2, 5, 6, 12)}
    channel Town to sea delay 1 width {each(3, 12)}
    forecast 0
    """

  rain = "run 30\nat 1 rain Hills 36"
  turned = report(river, "{rain}\nat {each(1, 2, 4)} gate Dam {each(0..=12)}")
  (ticks, peak) = read_off_town(turned)
  (against, against_peak) = read_off_town(report(river, rain))
  figures = "flooded for {ticks.with_noun("tick", "ticks")}, against {against} with no gate turned"
  peaks = "peak {peak}, against {against_peak}"
  expect turned.contains(match ((ticks - against).sign(), (peak - against_peak).sign()) {
    (0, _) => "The gates changed no village's time under water\n"
    (-1, 1) => "Town had a shorter but deeper flood: {figures}; {peaks}\n"
    (1, -1) => "Town had a longer but shallower flood: {figures}; {peaks}\n"
    (1, _) => "Town was harmed: {figures}\n"
    else => if ticks == 0 { "Town was saved" } else { "Town was helped: {figures}\n" }
  })
}

// Returns the flooded ticks and the peak that a chart shows for its one village, which has no
// gauge.
fn read_off_town(chart: Str) -> (Int, Int) {
  peak = after_each(chart, "  peak")[1].cut(',').0.to_int() else panic("a peak is a number")
  (after_each(chart, "  lamp")[0].count("X"), peak)
}

test "a flood of one tick still shows when a column covers many" {
  river = """
    tray Hills
    village Town bank 0
    channel Hills to Town delay 1 width 1
    channel Town to sea delay 1 width 1
    forecast 0
    """

  text = report(river, "run 599\nat 23 rain Hills 1")
  expect text.contains(" ··X{"·".repeat(57)}\n")
  expect text.contains("Each column covers 10 ticks")
  expect text.contains("Town  flooded at tick 25, with no notice (its lamp was dark)")
}

const early: Str = embed "../examples/early.script"
const late: Str = embed "../examples/late.script"
const standing_orders: Str = embed "../examples/orders.script"
const jam: Str = embed "../examples/jam.script"

test "in the examples, the sluice saves Sunamganj only if it's opened early" {
  expect report(surma, early)
    .contains("Sunamganj  warned from tick 7 to 9, but dry while it lasted\nHabiganj")
  expect report(surma, late).contains("Sunamganj  flooded")
}

test "in the example of orders, the sluice opens on the lamp, saves Sunamganj and shuts again" {
  expected = """
    tick               1       10        20        30        40        50        60
    rain on Barak       ▇▇▇▇▇▇▇▇                                                     360 in all
    Barak (g)           ▃▃▄▅▅▆▇▇▆▅▃▂                                                 peak 150
    Sylhet                     ▄▅▅▆▇▇███████▆▃                                       peak 96, bank 60
      lamp             ·····*********!!!!!!!·······································
    rain on Meghalaya      ▇▇▇▇▇▇                                                    480 in all
    Meghalaya (g)          ▂▃▄▅▆▇▆▅▄▃▂▁                                              peak 280
    Chhatak                        ▅▇▇▇▇▇▇▇▇▇▇▇▃▃▃▃                                  peak 64
      gate Sluice (g)          ▁▁▂▂▃▃▄▄▅▅▆▆▇▇▇▇▇▇▇▇▇▇▇▇▇▇▆▆▅▅▄▄▃▃▂▂▁▁                opened 30 of 30
    Haor                              ▁▁▂▂▃▃▄▅▅▆▆▇▇▇▇▇▇▇▇▇▇▇▇▆▆▆▆▆▆▆▅▅▅▅▅▅▅▅▄▄▄▄▄▄▄  peak 207
    Sunamganj                            ▃▄▄▅▅▅▅▆▆▆▆▆▄▂▂▂                            peak 80, bank 110
      lamp             ······*·····················································
    rain on Tripura           ▇▇▇▇                                                   160 in all
    Tripura                   ▃▅▆▇▆▅▃▂                                               peak 100
    Habiganj (g)                       ▅▇█████████▇▄▁                                peak 76, bank 30
      lamp             ··················!!!!!!!!!·································
    Bhairab                                    ▁▁▁▃▄▄▄▅▅▆▆▆▇▇▇▆▅▄▂▁▁▁▁▁▁▁▁▁▁▁▁▁▁▁▁▁  peak 110, bank 120
      lamp             ····························································

    (g) has a gauge   █ over the bank   * lamp lit   ! flooded   X flooded, lamp dark

    Sylhet     flooded from tick 15 to 21, with 9 ticks of notice (its lamp lit at tick 6)
    Sunamganj  warned at tick 7, but dry while it lasted
    Habiganj   flooded from tick 19 to 27, with no notice (its lamp lit as the water came)
    Bhairab    stayed dry

    tick 8: line 6 set Sluice to 30
    tick 32: line 7 set Sluice to 0

    Sunamganj was saved: flooded for 0 ticks, against 13 with no gate turned

    Water: 1000 poured in = 104 stored + 39 traveling + 857 drained away

    """

  expect report(surma, standing_orders) == expected
}

test "in the example of a jam, the lamp lights again and the orders only help Sunamganj" {
  expect report(surma, jam).contains("""
    Sunamganj  warned at tick 7, but dry while it lasted
               flooded from tick 25 to 30, with 14 ticks of notice (its lamp lit at tick 11)
    """)
  expect report(surma, jam).contains("Sunamganj was helped: flooded for 6 ticks, against 13 with")
}

test "a notice is written like the report's other numbers" {
  spell = Spell { first: 3000, last: 3000 }
  expect describe_notice(Flood { spell, notice: 1 }).starts_with("1 tick of notice")
  expect describe_notice(Flood { spell, notice: 2000 }).starts_with("2000 ticks of notice")
}

const two_gates = """
  tray Hills
  channel Hills to sea delay 1 width 5 gate East
  channel Hills to sea delay 1 width 5 gate West
  gauge Hills
  forecast 0
  """

test "a turn is overruled only by the last line that sets its own gate in its own tick" {
  visit = """
    when Hills below 1 for 2 gate East 0
    at 2 gate East 1
    when Hills below 1 gate East 2
    when Hills below 1 gate West 3
    at 2 gate East 4
    when Hills below 1 gate East 2
    when Hills below 1 for 3 gate West 5
    run 3
    """

  expected = """
    lamp dark

    tick 2: line 3 set East to 2, but line 6 overruled it
    tick 2: line 4 set West to 3
    tick 2: line 6 set East to 2
    tick 3: line 1 set East to 0
    line 7 never acted


    """

  expect report(two_gates, visit).contains(expected)
}
