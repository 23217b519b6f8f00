// The exhibit's controller. It's given the river's layout and the gauges' readings, and never the
// script or the real water.
import ./forecast { Forecast, after_tick, floods_after }
import ./gauges { Reading }
import ./river { Channel, Gauge, River }
import ./water { Inlet, Water }

pub type Controller {
  pub readonly river: read River,

  // The controller's own river, which flows in step with the real one and is corrected wherever
  // there's a gauge. That's how it knows what's in the channels, which no gauge can see.
  pub readonly estimate: Water,
  forecast: Forecast,

  // By channel, whether a gauge showed that its gate stalled in the last tick.
  pub readonly stalled: List<Bool>,
}
  claim @estimate.fits(@river) and @stalled.size == @river.channels.size
  claim @forecast.is_of(@river, @estimate)

pub fn Controller.new(river: River) -> Controller {
  claim identical(result.river, river) and result.estimate == Water(river)

  estimate = Water(river)
  stalled = List.filled(river.channels.size, false)
  Controller { river, forecast: Forecast(river, estimate), estimate, stalled }
}

// `village` is a position in `River.villages`.
pub fn Controller.is_lit(self, village: Size) -> Bool {
  // A lamp is lit exactly when the forecast crosses the bank, between now and the horizon.
  claim result == any ticks in 0..=Int(@river.horizon) {
    floods_after(@river, @estimate, @river.villages[village], ticks)
  }

  @forecast.threatens(village)
}

pub fn Controller.tick(edit self, readings: [Reading]) {
  // The controller believes its gauges.
  claim every reading in readings { is_believed(reading, readings, @estimate) }

  // Otherwise its estimate is the last one, flowed a tick with the gates that it saw stall.
  claim every id, is_stalled in @stalled {
    is_stalled == is_shown_stalled(readings, @river, old @estimate, id)
  }

  claim after_tick(old @river, old @estimate, @stalled) is some(expected)
    and differs_only_by(readings, expected, @estimate)
  claim identical(@river, old @river)

  // It makes at most one copy, and none unless a gauge surprised it.
  claim Water.copy_from.calls.size <= 1
  claim if after_tick(old @river, old @estimate) is some(expected)
      and every reading in readings { agrees(reading, expected) } {
    Water.copy_from never called
  }

  claim never allocates

  spec before = @estimate
  is_any_stalled = mark_stalled(@river, readings, @estimate, edit @stalled)
  @estimate.flow(@river, @stalled)
  spec flowed = @estimate

  // If the gauges show what was expected, the last forecast still stands, and needs one more tick.
  // A forecast takes every gate to be free, so it doesn't outlast one that's stalled.
  if not is_any_stalled and readings.all(reading => is_expected(reading, @estimate)) {
    proof water.idle_jams_change_nothing(@river, before, @stalled, [])
    @forecast.extend(@river, proof_only(before), proof_only(@estimate))
  } else {
    for index, reading in readings {
      invariant every done in 0..index { is_believed(readings[done], readings, @estimate) }
      invariant @estimate.fits(@river) and differs_only_by(readings, flowed, @estimate)

      correct(edit @estimate, reading)
    }

    @forecast.restart(@river, @estimate)
  }
}

// Whether a gate that had somewhere to go is shown just as open as it was. A gate either moves at
// its speed or is jammed, so holding these still gives each gate the opening that its gauge shows.
pub fn has_stalled(channel: Channel, before: Inlet, shown: Inlet) -> Bool {
  not before.is_idle(channel) and shown.opening == before.opening
}

// Whether one of the readings shows that this channel's gate stalled.
spec fn is_shown_stalled(readings: [Reading], river: River, before: Water, id: Int) -> Bool {
  channel = river.channels.get(id) else return false
  inlet = before.inlets().get(id) else return false
  any reading in readings {
    reading is :gate(gate, shown) and gate == id and has_stalled(channel, inlet, shown)
  }
}

// Marks the gates that the readings show to have stalled, and returns whether there are any.
fn mark_stalled(river: River, readings: [Reading], before: Water, edit stalled: [Bool]) -> Bool {
  stalled.fill(false)
  var is_any_stalled = false
  for index, reading in readings {
    invariant is_any_stalled == stalled.has(true)
    invariant every id, is_stalled in stalled {
      is_stalled == is_shown_stalled(readings[..index], river, before, id)
    }

    :gate(id, shown) = reading else continue
    if has_stalled(river.channels[id], before.inlet(id), shown) {
      stalled[id] = true
      is_any_stalled = true
    }
  }

  is_any_stalled
}

pub spec fn agrees(reading: Reading, water: Water) -> Bool {
  match reading {
    :level(place, level) => water.levels.get(place) == level
    :gate(channel, inlet) => water.inlets().get(channel) == inlet
  }
}

// Whether the estimate has what was read, unless another reading contradicts it.
pub spec fn is_believed(reading: Reading, readings: [Reading], estimate: Water) -> Bool {
  agrees(reading, estimate)
    or any other in readings { other != reading and gauge_of(other) == gauge_of(reading) }
}

spec fn gauge_of(reading: Reading) -> Gauge {
  match reading {
    :level(place, _) => :level(place)
    :gate(channel, _) => :gate(channel)
  }
}

// Whether everything in the estimate is either as expected or was read from a gauge.
pub spec fn differs_only_by(readings: [Reading], expected: Water, estimate: Water) -> Bool {
  estimate.carries_the_same(expected)
    and every place, level in estimate.levels {
      expected.levels.get(place) == level or readings.has(:level(place, level))
    }
    and every channel, inlet in estimate.inlets() {
      expected.inlets().get(channel) == inlet or readings.has(:gate(channel, inlet))
    }
}

fn is_expected(reading: Reading, estimate: Water) -> Bool {
  match reading {
    :level(place, level) => estimate.levels[place] == level
    :gate(channel, inlet) => estimate.inlet(channel) == inlet
  }
}

fn correct(edit estimate: Water, reading: Reading) {
  match reading {
    :level(place, level) => estimate.set_level(place, level)
    :gate(channel, inlet) => estimate.set_inlet(channel, inlet)
  }
}
