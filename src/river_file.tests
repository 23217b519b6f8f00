import ./river { Village }

// Returns what's wrong with a line that follows two places.
fn complaint(line: Str) -> Text {
  _ = parse("tray A\npond B\n{line}\nforecast 5") catch mistake {
    expect mistake.line_number == 3
    return mistake.message
  }

  "accepted"
}

test "every kind of statement, in a file saved on Windows" {
  lines = [
    "\u{feff}tray Hills  # where it rains",
    "",
    "pond Haor",
    "village সিলেট bank 30",
    "channel Hills to Haor delay 2 width 9",
    "channel Haor to সিলেট delay 3 width 8 sill 5 gate Sluice speed 2 open 4",
    "\tchannel সিলেট to sea delay 1 width 7 gate Drain",
    "gauge Haor",
    "gauge Drain",
    "forecast 12",
  ]

  river = parse(lines.join("\r\n"))
  expect river.places.map(place => place.kind) == [:tray, :pond, :village(30)]
  expect river.villages == [Village { place: 2, bank: 30 }]
  expect river.gauges == [:level(1), :gate(2)] and river.horizon == 12
  sluice = Gate { name: "Sluice", speed: 2, first_opening: 4 }
  drain = Gate { name: "Drain", speed: 1, first_opening: 0 }
  expect river.channels == [
    Channel { source: 0, outfall: :place(1), delay: 2, width: 9, sill: 0 },
    Channel { source: 1, outfall: :place(2), delay: 3, width: 8, sill: 5, gate: sluice },
    Channel { source: 2, outfall: :sea, delay: 1, width: 7, sill: 0, gate: drain },
  ]
}

test "mistakes in names" {
  expect complaint("pond") == "expected a name, but the line ends"
  expect complaint("pond A") == "the name 'A' is taken"
  expect complaint("pond sea") == "the name 'sea' is taken"
  expect complaint("pond \u{1b}[2J") == "a name can't have control characters"
  expect complaint("pond Big Pond") == "expected the end of the line, but found 'Pond'"
  expect complaint("channel A to C delay 1 width 1") == "no place above is named 'C'"
  expect complaint("channel A to B delay 1 width 1 gate B") == "the name 'B' is taken"
}

test "Bangla names may have joiners" {
  expect complaint("pond র\u{200d}\u{09cd}যা") == "accepted"
  expect complaint("pond ক্\u{200c}ষ") == "accepted"
}

// Keyboards differ in how they type some letters: as one character, or as two that look the same.
const twice_typed: List<(Text, Text)> = [
  ("মেঘাল\u{09df}", "মেঘাল\u{09af}\u{09bc}"),
  ("পাহা\u{09dc}", "পাহা\u{09a1}\u{09bc}"),
  ("ভ\u{09cb}লা", "ভ\u{09c7}\u{09be}লা"),
  ("Barrag\u{e9}", "Barrage\u{301}"),
]

test "a name is the same whichever way its letters were typed" {
  (one, two) = each(twice_typed)
  (given, used) = each((one, two), (two, one))
  river = parse("""
    tray {given}
    pond {given}2
    channel {used} to {used}2 delay 1 width 1 gate {given}3
    gauge {used}
    gauge {used}3
    forecast 1
    """)

  expect river.gauges == [:level(0), :gate(0)] and river.channels[0].outfall == :place(1)
  expect parse("pond {given}\npond {used}\nforecast 1") fails Mistake { line_number: some(2), .. }
}

test "mistakes in numbers" {
  word = each("0", "-1", "1.5", "4294967296", "99999999999999999999", "soon")
  message = "expected a whole number from 1 to 4294967295, but found '{word}'"
  expect complaint("channel A to B delay {word} width 1") == message
  expect complaint("channel A to B delay 1 width {word}") == message
  expect complaint("channel A to B delay 1 width 1 gate G speed {word}") == message
}

test "mistakes in the river's shape" {
  uphill = "water runs downhill, so a channel must lead to a place listed later"
  expect complaint("channel B to A delay 1 width 1") == uphill
  expect complaint("channel B to B delay 1 width 1") == uphill
  expect complaint("village C") == "expected 'bank', but the line ends"
  expect complaint("channel A to B delay 1 width 5 gate G open 6")
    == "expected a whole number from 0 to 5, but found '6'"
  expect complaint("lake C")
    == "expected tray, pond, village, channel, gauge or forecast, but found 'lake'"
  expect parse("# nothing") fails Mistake { line_number: none, .. }
}

test "mistakes in the controller's equipment" {
  expect complaint("gauge sea") == "no place or gate above is named 'sea'"
  expect parse("pond A\ngauge A\ngauge A") fails Mistake { line_number: some(3), .. }
  expect parse("pond A\nforecast 1\nforecast 1") fails Mistake { line_number: some(3), .. }
  expect parse("pond A") fails Mistake { line_number: none, .. }
}
