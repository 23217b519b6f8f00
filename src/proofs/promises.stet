// The helpers of the promises: two terms that they use, and then the steps that prove them.
part of promises

// Whether there's a gauge on every tray and gate that these actions use.
fn is_gauged(river: River, actions: Actions) -> Bool {
  actions.rains.all(rain => river.gauges.has(:level(rain.tray)))
    and actions.turns.all(turn => river.gauges.has(:gate(turn.channel)))
}

// Returns what each gauge shows.
fn readings(exhibit: Exhibit) -> List<Reading> {
  claim are_readings(result, exhibit.controller.river.gauges, exhibit.water)

  var shown = gauges.blank_readings(exhibit.controller.river.gauges)
  gauges.read_all(exhibit.controller.river.gauges, exhibit.water, edit shown)
  shown
}

spec fn are_readings(shown: [Reading], gauges: [Gauge], water: Water) -> Bool {
  shown.size == gauges.size
    and every index, reading in shown { is_true_reading(reading, gauges[index], water) }
}

spec fn are_same_at(gauges: [Gauge], a: Water, b: Water) -> Bool {
  every gauge in gauges {
    match gauge {
      :level(place) => a.levels.get(place) == b.levels.get(place)
      :gate(channel) => a.inlets().get(channel) == b.inlets().get(channel)
    }
  }
}

proof fn same_at_gauges(gauges: [Gauge], shown: [Reading], a: Water, b: Water) {
  require are_readings(shown, gauges, a), are_readings(shown, gauges, b)
  claim are_same_at(gauges, a, b)
}

// The same readings give the same estimate.
proof fn same_estimate(
  river: River,
  expected: Water,
  real_a: Water,
  real_b: Water,
  a: Water,
  b: Water,
) {
  require a.fits(river), b.fits(river), are_same_at(river.gauges, real_a, real_b)
  require is_estimate(river.gauges, expected, real_a, a),
    is_estimate(river.gauges, expected, real_b, b)
  claim a == b
}

// Whether the estimate is the real river, and no gate without a gauge has anywhere to go, so that
// no jam can hold one back unseen.
spec fn is_in_step(exhibit: Exhibit) -> Bool {
  exhibit.controller.estimate == exhibit.water and every id, inlet in exhibit.water.inlets() {
    exhibit.controller.river.gauges.has(:gate(id))
      or inlet.is_idle(exhibit.controller.river.channels[id])
  }
}

fn tick_in_step(edit exhibit: Exhibit, actions: Actions) {
  proved require is_in_step(exhibit), is_gauged(exhibit.controller.river, actions)
  claim is_in_step(exhibit) and identical(exhibit.controller.river, old exhibit.controller.river)

  river = exhibit.controller.river
  spec before = exhibit.water
  exhibit.tick(actions)
  spec flowed = after_tick(river, before, actions.jammed) else before
  prove has_acted(actions, flowed, exhibit.water)
  prove laws.gates_moved(river, actions.jammed, before, flowed)
  prove every id, inlet in exhibit.water.inlets() {
    river.gauges.has(:gate(id)) or (inlet == flowed.inlets()[id] and inlet == before.inlets()[id])
  }

  prove every place, level in exhibit.water.levels {
    river.gauges.has(:level(place)) or flowed.levels[place] == level
  }

  proof water.idle_jams_change_nothing(river, before, actions.jammed, exhibit.controller.stalled)
  proof water.equal_by_parts(exhibit.controller.estimate, exhibit.water)
}
