import ./exhibit { Exhibit }
import ./river_file
import ./script
import ./visit { tick_with_orders }

// Hills empties in every tick, so its level is that tick's rain.
const spillway = """
  tray Hills
  pond Beel
  channel Hills to sea delay 1 width 9
  channel Beel to sea delay 1 width 9 gate Drain
  gauge Hills
  forecast 0
  """

// Takes Hills's level in each tick as a digit, and returns the handle after each tick as a digit.
// Earlier lines shut the gate in every tick, so each turn that `lines` makes shows.
fn handles(levels: Str, lines: Str) -> Text {
  var text = "", shown = ""
  for index, digit in levels.bytes {
    text.add("at {index + 1} gate Drain 0\nat {index + 1} rain Hills {digit - '0'}\n")
  }

  river = river_file.parse(spillway)
  visit = script.parse("{text}{lines}\nrun {levels.size}", river)
  var exhibit = Exhibit(river), keeper = Keeper(visit.orders)
  visit.play((_, edit actions) => {
    tick_with_orders(edit exhibit, edit keeper, edit actions)
    shown.add_int(exhibit.water.inlet(1).handle)
  })

  shown
}

test "an order acts in the next tick, and again only after a break" {
  expect handles("55505055", "when Hills above 0 gate Drain 1") == "01000101"
}

test "an order waits for an unbroken run of ticks, counting from tick 1" {
  expect handles("555555505505550", "when Hills above 0 for 3 gate Drain 1") == "000100000000001"
  expect handles("00000", "when Hills below 1 for 2 gate Drain 1") == "00100"
  expect handles("00000", "when Hills below 1 for 4294967295 gate Drain 1") == "00000"
}

test "a level of exactly L is neither above nor below" {
  expect handles("4454340", "when Hills above 4 gate Drain 1\nwhen Hills below 4 gate Drain 2")
    == "0001020"
}

test "the last line in the file wins, whether it's an at or a when" {
  (one, two, three) =
    ("when Hills above 0 gate Drain 1", "when Hills above 4 gate Drain 2", "at 2 gate Drain 3")
  expect handles("55", "{three}\n{two}\n{one}") == "01"
  expect handles("55", "{one}\n{three}\n{two}") == "02"
  expect handles("55", "{two}\n{one}\n{three}") == "03"
}
