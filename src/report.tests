import ./csv_output
import ./model { World }
import ./river_file
import ./rivers { surma }

pub fn report_of(river_text: Str, script_text: Str) -> Text {
  river = river_file.parse(river_text)
  run(river, script.parse(script_text, river))
}

// Returns the rest of each line that has this label.
pub fn after_each(chart: Str, label: Str) -> List<Text> {
  chart.lines().filter_map(line => line.cut_text(label).1).map(rest => copy rest.trim())
}

test "the report's lamps, peaks, notices and totals match the plain model" (world: World) {
  expected = world.expected_report()
  (chart, ending) = report_of(world.river_text(), world.script_text()).cut_text("lamp dark\n\n")
  expect ending == expected.ending
  expect after_each(chart, "  lamp") == expected.lamps
  expect after_each(chart, "  peak") == expected.peaks
}

// Puts `at` lines in the place of each order, for the turns that the report says that it made.
fn with_orders_written_out(script_text: Str, report_text: Str) -> Text {
  var text = ""
  for index, line in script_text.lines() {
    if not line.starts_with("when") { text.add("{line}\n") }
    for entry in report_text.lines() {
      if entry.cut(',').0.split(' ').list()
            is ["tick", tick, "line", number, "set", gate, "to", handle]
          and number.to_int() == index + 1 {
        text.add("at {tick.trim_suffix(":")} gate {gate} {handle}\n")
      }
    }
  }

  text
}

// Returns the CSV, and the report's chart and notices.
fn all_but_the_gates_sections(river_text: Str, script_text: Str) -> Text {
  river = river_file.parse(river_text)
  var shown = ""
  csv_output.run(river, script.parse(script_text, river), row => shown.add(row.utf8_lossy()))
  shown + report_of(river_text, script_text).split_text("\n\n").list()[..3].join("\n\n")
}

test "writing the orders' turns as at lines changes no level, opening, lamp or notice" (
  world: World,
) {
  (river, ordered) = (world.river_text(), world.script_text())
  written_out = with_orders_written_out(ordered, report_of(river, ordered))
  expect all_but_the_gates_sections(river, written_out)
    == all_but_the_gates_sections(river, ordered)
}

test "a flood of one tick still shows when a column covers many" {
  river = """
    tray Hills
    village Town bank 0
    channel Hills to Town delay 1 width 1
    channel Town to sea delay 1 width 1
    forecast 0
    """

  text = report_of(river, "run 599\nat 23 rain Hills 1")
  expect text.contains(" ··X{"·".repeat(57)}\n")
  expect text.contains("Each column covers 10 ticks")
  expect text.contains("Town  flooded at tick 25, with no notice (its lamp was dark)")
}

const early: Str = embed "../examples/early.script"
const late: Str = embed "../examples/late.script"
const standing_orders: Str = embed "../examples/orders.script"
const jam: Str = embed "../examples/jam.script"

test "in the examples, the sluice saves Sunamganj only if it's opened early" {
  expect report_of(surma, early)
    .contains("Sunamganj  warned from tick 7 to 9, but dry while it lasted\nHabiganj")
  expect report_of(surma, late).contains("Sunamganj  flooded")
}

test "in the example of orders, the sluice opens on the lamp, saves Sunamganj and shuts again" {
  expected = """
    tick               1       10        20        30        40        50        60
    rain on Barak       ▇▇▇▇▇▇▇▇                                                     360 in all
    Barak (g)           ▃▃▄▅▅▆▇▇▆▅▃▂                                                 peak 150
    Sylhet                     ▄▅▅▆▇▇███████▆▃                                       peak 96, bank 60
      lamp             ·····*********!!!!!!!·······································
    rain on Meghalaya      ▇▇▇▇▇▇                                                    480 in all
    Meghalaya (g)          ▂▃▄▅▆▇▆▅▄▃▂▁                                              peak 280
    Chhatak                        ▅▇▇▇▇▇▇▇▇▇▇▇▃▃▃▃                                  peak 64
      gate Sluice (g)          ▁▁▂▂▃▃▄▄▅▅▆▆▇▇▇▇▇▇▇▇▇▇▇▇▇▇▆▆▅▅▄▄▃▃▂▂▁▁                opened 30 of 30
    Haor                              ▁▁▂▂▃▃▄▅▅▆▆▇▇▇▇▇▇▇▇▇▇▇▇▆▆▆▆▆▆▆▅▅▅▅▅▅▅▅▄▄▄▄▄▄▄  peak 207
    Sunamganj                            ▃▄▄▅▅▅▅▆▆▆▆▆▄▂▂▂                            peak 80, bank 110
      lamp             ······*·····················································
    rain on Tripura           ▇▇▇▇                                                   160 in all
    Tripura                   ▃▅▆▇▆▅▃▂                                               peak 100
    Habiganj (g)                       ▅▇█████████▇▄▁                                peak 76, bank 30
      lamp             ··················!!!!!!!!!·································
    Bhairab                                    ▁▁▁▃▄▄▄▅▅▆▆▆▇▇▇▆▅▄▂▁▁▁▁▁▁▁▁▁▁▁▁▁▁▁▁▁  peak 110, bank 120
      lamp             ····························································

    (g) has a gauge   █ over the bank   * lamp lit   ! flooded   X flooded, lamp dark

    Sylhet     flooded from tick 15 to 21, with 9 ticks of notice (its lamp lit at tick 6)
    Sunamganj  warned at tick 7, but dry while it lasted
    Habiganj   flooded from tick 19 to 27, with no notice (its lamp lit as the water came)
    Bhairab    stayed dry

    tick 8: line 6 set Sluice to 30
    tick 32: line 7 set Sluice to 0

    Sunamganj was saved: flooded for 0 ticks, against 13 with no gate turned

    Water: 1000 poured in = 104 stored + 39 traveling + 857 drained away

    """

  expect report_of(surma, standing_orders) == expected
}

test "in the example of a jam, the lamp lights again and the orders only help Sunamganj" {
  expect report_of(surma, jam).contains("""
    Sunamganj  warned at tick 7, but dry while it lasted
               flooded from tick 25 to 30, with 14 ticks of notice (its lamp lit at tick 11)
    """)
  expect report_of(surma, jam)
    .contains("Sunamganj was helped: flooded for 6 ticks, against 13 with")
}
