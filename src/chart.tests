import ./river_file

test "one unit shows, and only a level above the top fills a bar" {
  expect draw([0, 1, 10, 11, 69, 70, 71], 70) == " ▁▁▂▇▇█"
  expect draw([0, 1], 0) == " █"
  expect draw([1, Int.max_value()], Int.max_value()) == "▁▇"
}

test "the ruler's labels end above their ticks" {
  river = river_file.parse("pond A\nforecast 0")
  expect Chart(river, 1).ruler() == "1"
  expect Chart(river, 25).ruler() == "1       10        20"
  expect Chart(river, 61).ruler() == "1       20        40        60"
}

test "a label of nine digits doesn't run into the first tick's" {
  river = river_file.parse("pond A\nforecast 0")
  expect Chart(river, 600_000_000).ruler().starts_with("1 ")
}
