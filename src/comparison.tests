import ./report { after_each, report_of }

// The dam spreads one cloudburst over more ticks or fewer, which generated rivers seldom do.
test "the comparison agrees with the charts of both runs, on length and on depth" {
  river = """
    tray Hills
    village Town bank 3
    channel Hills to Town delay 1 width 12 gate Dam speed 12 open {each(2, 5, 6, 12)}
    channel Town to sea delay 1 width {each(3, 12)}
    forecast 0
    """

  rain = "run 30\nat 1 rain Hills 36"
  turned = report_of(river, "{rain}\nat {each(1, 2, 4)} gate Dam {each(0..=12)}")
  (ticks, peak) = read_off_town(turned)
  (against, against_peak) = read_off_town(report_of(river, rain))
  figures = "flooded for {ticks.with_noun("tick", "ticks")}, against {against} with no gate turned"
  peaks = "peak {peak}, against {against_peak}"
  expect turned.contains(match ((ticks - against).sign(), (peak - against_peak).sign()) {
    (0, _) => "The gates changed no village's time under water\n"
    (-1, 1) => "Town had a shorter but deeper flood: {figures}; {peaks}\n"
    (1, -1) => "Town had a longer but shallower flood: {figures}; {peaks}\n"
    (1, _) => "Town was harmed: {figures}\n"
    else => if ticks == 0 { "Town was saved" } else { "Town was helped: {figures}\n" }
  })
}

// Returns the flooded ticks and the peak that a chart shows for its one village, which has no
// gauge.
fn read_off_town(chart: Str) -> (Int, Int) {
  peak = after_each(chart, "  peak")[1].cut(',').0.to_int() else panic("a peak is a number")
  (after_each(chart, "  lamp")[0].count("X"), peak)
}
