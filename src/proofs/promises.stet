// Why the same readings give the same estimate.
part of promises

spec fn are_readings(shown: [Reading], gauges: [Gauge], water: Water) -> Bool {
  shown.size == gauges.size
    and every index, reading in shown { is_true_reading(reading, gauges[index], water) }
}

spec fn are_same_at(gauges: [Gauge], a: Water, b: Water) -> Bool {
  every gauge in gauges {
    match gauge {
      :level(place) => a.levels.get(place) == b.levels.get(place)
      :gate(channel) => a.inlets().get(channel) == b.inlets().get(channel)
    }
  }
}

proof fn same_at_gauges(gauges: [Gauge], shown: [Reading], a: Water, b: Water) {
  require are_readings(shown, gauges, a), are_readings(shown, gauges, b)
  claim are_same_at(gauges, a, b)
}

proof fn same_estimate(
  river: River,
  expected: Water,
  real_a: Water,
  real_b: Water,
  a: Water,
  b: Water,
) {
  require a.fits(river), b.fits(river), are_same_at(river.gauges, real_a, real_b)
  require is_estimate(river.gauges, expected, real_a, a),
    is_estimate(river.gauges, expected, real_b, b)
  claim a == b
}
