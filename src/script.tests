import ./river_file

fn small_river() -> River {
  channel = "channel Hills to Haor delay 1 width 5 gate Sluice"
  river_file.parse("tray Hills\npond Haor\n{channel}\nforecast 5")
}

// Returns each tick's actions.
fn played(text: Str) -> List<Actions> {
  var all = List<Actions>()
  parse(text, small_river()).play((_, actions) => all.push(actions))
  all
}

fn rainfall(text: Str) -> List<Int> {
  played(text).map(actions => actions.rains.sum(rain => Int(rain.amount)))
}

fn complaint(text: Str, river: River = small_river()) -> Text {
  _ = parse(text, river) catch mistake { return mistake.message }
  "accepted"
}

test "showers add up, and may be listed in any order" {
  expect rainfall("at 3 rain Hills 10\nrun 5\nat 2 rain Hills 1 for 3") == [0, 1, 11, 1, 0]
}

test "a comment ends with its line, whatever ends the line" {
  line_end = each("\n", "\r\n", "\r", "\u{2028}")
  expect rainfall("run 2  # a short visit{line_end}at 1 rain Hills 5{line_end}") == [5, 0]
}

test "nothing happens after the run ends" {
  expect rainfall("run 2\nat 2 rain Hills 4 for 4294967295\nat 4294967295 rain Hills 9") == [0, 4]
}

test "turns in one tick keep their order" {
  ticks = played("run 3\nat 2 gate Sluice 5\nat 1 gate Sluice 3\nat 2 gate Sluice 0")
  expect ticks.map(actions => actions.turns.map(turn => turn.handle)) == [[3], [5, 0], []]
}

// Returns a mark for each of 8 ticks: # if the sluice is jammed, and . if it's free.
fn jams(lines: Str) -> Text {
  played("run 8\n{lines}").map(actions => if actions.jammed.has(true) { "#" } else { "." }).join("")
}

test "a jam starts with its own tick, and may outlast the run" {
  expect jams("at 4 jam Sluice for 3") == "...###.."
  expect jams("at 8 jam Sluice\nat 1 jam Sluice") == "#......#"
  expect jams("at 7 jam Sluice for 4294967295") == "......##"
  expect jams("at 4294967295 jam Sluice for 4294967295") == "........"
}

test "jams that overlap don't add up, and a short one doesn't end a long one" {
  expect jams("at 2 jam Sluice for 3\nat 3 jam Sluice for 3") == ".####..."
  expect jams("at 3 jam Sluice\nat 2 jam Sluice for 5\nat 2 jam Sluice for 2") == ".#####.."
}

test "a gate may be called jam, or any other word of that line" {
  name = each("jam", "for", "at")
  river = river_file.parse("pond A\nchannel A to sea delay 1 width 5 gate {name}\nforecast 0")
  visit = parse("run 2\nat 1 jam {name}\nat 2 jam {name} for 3", river)
  expect visit.events.map(event => event.change) == [:jam(0, 1), :jam(0, 3)]
}

test "mistakes in a jam" {
  name = each("Hills", "sea", "for")
  expect complaint("at 1 jam {name} 2") == "no gate is named '{name}'"
  expect complaint("at 1 jam") == "expected a name, but the line ends"
  expect complaint("at 1 jam Sluice 2") == "expected the end of the line, but found '2'"
  number = each("0", "-1", "4294967296", "1৪")
  expect complaint("at 1 jam Sluice for {number}")
    == "expected a whole number from 1 to 4294967295, but found '{number}'"
}

test "a visitor's keyboard may type a name differently from the staff's" {
  (staff, visitor) = each(("\u{09df}", "\u{09af}\u{09bc}"), ("\u{09af}\u{09bc}", "\u{09df}"))
  channel = "channel মেঘাল{staff} to sea delay 1 width 5 gate ন{staff}া"
  river = river_file.parse("tray মেঘাল{staff}\n{channel}\nforecast 5")
  visit = parse("run 1\nat 1 rain মেঘাল{visitor} 7\nat 1 gate ন{visitor}া 5", river)
  expect visit.events.map(event => event.change) == [
    :shower(Rain { tray: 0, amount: 7 }, 1),
    :turn(Turn { line_number: 3, channel: 0, handle: 5 }),
  ]
}

test "mistakes in a script" {
  expect complaint("") == "the script needs a line such as 'run 60'"
  expect complaint("run 1\nrun 2") == "there's already a 'run' line"
  expect complaint("rain Hills 1") == "expected run, at or when, but found 'rain'"
  expect complaint("at 1 snow") == "expected rain, gate or jam, but found 'snow'"
  expect complaint("at 1 rain Haor 1") == "no tray is named 'Haor'"
  expect complaint("at 1 gate Hills 1") == "no gate is named 'Hills'"
  expect complaint("at 1 gate Sluice 6") == "expected a whole number from 0 to 5, but found '6'"
  expect complaint("at 1 rain Hills 1 2") == "expected the end of the line, but found '2'"
  expect complaint(each("run 0", "at 0 rain Hills 1", "at 1 rain Hills 1 for 0"))
    == "expected a whole number from 1 to 4294967295, but found '0'"
}

test "a run whose water wouldn't fit in 63 bits is refused" {
  deluge = "at 1 rain Hills 4294967295 for 4294967295"
  expect complaint("run 4294967295\n{deluge}") == "this run could have too much water to count"
  expect complaint("run 1000000000\n{deluge}") == "accepted"
}

fn gauged_river() -> River {
  river_file.parse("""
    tray Hills
    village Ghat bank 3
    village Town bank 3
    channel Hills to Town delay 1 width 5 gate Sluice
    gauge Hills
    gauge Town
    gauge Sluice
    forecast 5
    """)
}

test "each kind of order is read, anywhere among the lines" {
  text = """
    when Town lit gate Sluice 5
    when Ghat dark for 3 gate Sluice 0
    run 9
    when Town above 0 for ১২ gate Sluice 1
    at 1 rain Hills 1
    when Hills below 4294967295 gate Sluice 2 # always
    """

  orders = parse(text, gauged_river()).orders
  expect orders.map(order => order.condition)
    == [:lit(1), :dark(0), :above(2, 0), :below(0, 4294967295)]
  expect orders.map(order => order.ticks) == [1, 3, 12, 1]
  expect orders.map(order => (order.turn.line_number, order.turn.handle))
    == [(1, 5), (2, 0), (4, 1), (6, 2)]
}

fn order_complaint(rest: Str) -> Text { complaint("run 9\nwhen {rest}", gauged_river()) }

test "only a village has a lamp to watch" {
  name = each("Hills", "Sluice", "sea", "Nowhere")
  expect order_complaint("{name} {each("lit", "dark")} gate Sluice 1")
    == "no village is named '{name}'"
}

test "only a place with a gauge has a level to watch" {
  name = each("Ghat", "Sluice", "sea", "Nowhere")
  expect order_complaint("{name} {each("above", "below")} 1 gate Sluice 1")
    == "no place with a gauge is named '{name}'"
}

test "other mistakes in an order" {
  expect order_complaint("") == "expected a name, but the line ends"
  expect order_complaint("Town wet") == "expected lit, dark, above or below, but found 'wet'"
  expect order_complaint("Town lit") == "expected 'gate', but the line ends"
  expect order_complaint("Town lit rain Hills 1") == "expected 'gate', but found 'rain'"
  expect order_complaint("Town lit gate Hills 1") == "no gate is named 'Hills'"
  expect order_complaint("Town lit gate Sluice 6")
    == "expected a whole number from 0 to 5, but found '6'"
  expect order_complaint("Town lit for 0 gate Sluice 1")
    == "expected a whole number from 1 to 4294967295, but found '0'"
  expect order_complaint("Town below gate Sluice 1")
    == "expected a whole number from 0 to 4294967295, but found 'gate'"
  expect order_complaint("Town lit gate Sluice 1 for 2")
    == "expected the end of the line, but found 'for'"
}
