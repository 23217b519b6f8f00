import ./river_file

test "one unit shows, and only a level above the top fills a bar" {
  expect draw([0, 1, 10, 11, 69, 70, 71], 70) == " ▁▁▂▇▇█"
  expect draw([0, 1], 0) == " █"
  expect draw([1, Int.max_value()], Int.max_value()) == "▁▇"
}

test "the ruler's labels end above their ticks" {
  river = river_file.parse("pond A\nforecast 0")
  expect Chart(river, 1).ruler() == "1"
  expect Chart(river, 25).ruler() == "1       10        20"
  expect Chart(river, 61).ruler() == "1       20        40        60"
}

test "a label of nine digits doesn't run into the first tick's" {
  river = river_file.parse("pond A\nforecast 0")
  expect Chart(river, 600_000_000).ruler().starts_with("1 ")
}

test "every number on a ruler is the last tick of the column that it ends above" (drawn: u32) {
  // Each shift gives a run with labels of another length.
  ticks = max(Int(drawn | 1 << 31) >> each(0..32), 1)
  chart = Chart(river_file.parse("pond A\nforecast 0"), ticks)
  labels = chart.ruler().split(' ').map(label => copy label)
  expect labels[0] == "1"

  var column = 1
  for label in labels[1..] {
    column += 1 + label.size
    if not label.is_empty() { expect label.to_int() == column * chart.ticks_per_column }
  }

  // No more than two labels' worth of the run is left without one.
  expect ticks < (column + 2 * columns_per_label) * chart.ticks_per_column
}
