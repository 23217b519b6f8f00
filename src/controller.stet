// The exhibit's controller. It's given the river's layout and the gauges' readings, and never the
// script or the real water.
import ./forecast { Forecast, after_tick, floods_after }
import ./gauges { Reading }
import ./river { Channel, Gauge, River }
import ./water { Inlet, Water }

pub type Controller {
  pub readonly river: read River,

  // The controller's own river, which flows in step with the real one and is corrected wherever
  // there's a gauge. That's how it knows what's in the channels, which no gauge can see.
  pub readonly estimate: Water,
  forecast: Forecast,

  // By channel, whether a gauge showed that its gate was held back in the last tick.
  pub readonly held: List<Bool>,
}
  claim @estimate.fits(@river) and @held.size == @river.channels.size
  claim @forecast.is_of(@river, @estimate)

pub fn Controller.new(river: River) -> Controller {
  claim identical(result.river, river) and result.estimate == Water(river)

  estimate = Water(river)
  held = List.filled(river.channels.size, false)
  Controller { river, forecast: Forecast(river, estimate), estimate, held }
}

// `village` is a position in `River.villages`.
pub fn Controller.is_lit(self, village: Size) -> Bool {
  // A lamp is lit exactly when the forecast crosses the bank, between now and the horizon.
  claim result == any ticks in 0..=Int(@river.horizon) {
    floods_after(@river, @estimate, @river.villages[village], ticks)
  }

  @forecast.threatens(village)
}

pub fn Controller.tick(edit self, readings: [Reading]) {
  // The controller believes its gauges.
  claim every reading in readings { is_believed(reading, readings, @estimate) }

  // Otherwise its estimate is the last one, flowed a tick with the gates that it saw held back.
  claim every id, is_held in @held { is_held == show_held(readings, @river, old @estimate, id) }
  claim after_tick(old @river, old @estimate, @held) is some(expected)
    and differs_only_by(readings, expected, @estimate)
  claim identical(@river, old @river)

  // It makes at most one copy, and none unless a gauge surprised it.
  claim Water.copy_from.calls.size <= 1
  claim if after_tick(old @river, old @estimate) is some(expected)
      and every reading in readings { agrees(reading, expected) } {
    Water.copy_from never called
  }

  claim never allocates

  spec before = @estimate
  is_any_held = find_held(@river, readings, @estimate, edit @held)
  @estimate.flow(@river, @held)
  spec flowed = @estimate

  // If the gauges show what was expected, the last forecast still stands, and needs one more tick.
  // A forecast takes every gate to be free, so it doesn't outlast one that's held back.
  if not is_any_held and readings.all(reading => is_expected(reading, @estimate)) {
    proof water.idle_jams_change_nothing(@river, before, @held)
    @forecast.extend(@river, proof_only(before), proof_only(@estimate))
  } else {
    for index, reading in readings {
      invariant every done in 0..index { is_believed(readings[done], readings, @estimate) }
      invariant @estimate.fits(@river) and differs_only_by(readings, flowed, @estimate)

      correct(edit @estimate, reading)
    }

    @forecast.restart(@river, @estimate)
  }
}

// Whether a gate that had somewhere to go is shown just as open as it was. A gate either moves at
// its speed or is jammed, so holding these still gives each gate the opening that its gauge shows.
pub fn was_held(channel: Channel, before: Inlet, shown: Inlet) -> Bool {
  before.opening != before.handle and shown.opening == before.opening and channel.gate is not none
}

// Whether one of the readings shows that this channel's gate was held back.
spec fn show_held(readings: [Reading], river: River, before: Water, id: Int) -> Bool {
  channel = river.channels.get(id) else return false
  inlet = before.inlets().get(id) else return false
  any reading in readings {
    reading is :gate(gate, shown) and gate == id and was_held(channel, inlet, shown)
  }
}

// Marks the gates that the readings show were held back, and returns whether there are any.
fn find_held(river: River, readings: [Reading], before: Water, edit held: [Bool]) -> Bool {
  held.fill(false)
  var is_any_held = false
  for index, reading in readings {
    invariant is_any_held == held.has(true)
    invariant every id, is_held in held {
      is_held == show_held(readings[..index], river, before, id)
    }

    :gate(id, shown) = reading else continue
    if was_held(river.channels[id], before.inlet(id), shown) {
      held[id] = true
      is_any_held = true
    }
  }

  is_any_held
}

pub spec fn agrees(reading: Reading, water: Water) -> Bool {
  match reading {
    :level(place, level) => water.levels.get(place) == level
    :gate(channel, inlet) => water.inlets().get(channel) == inlet
  }
}

// Whether the estimate has what was read, unless another reading contradicts it.
pub spec fn is_believed(reading: Reading, readings: [Reading], estimate: Water) -> Bool {
  agrees(reading, estimate)
    or any other in readings { other != reading and gauge_of(other) == gauge_of(reading) }
}

spec fn gauge_of(reading: Reading) -> Gauge {
  match reading {
    :level(place, _) => :level(place)
    :gate(channel, _) => :gate(channel)
  }
}

// Whether everything in the estimate is either as expected or was read from a gauge.
pub spec fn differs_only_by(readings: [Reading], expected: Water, estimate: Water) -> Bool {
  estimate.carries_the_same(expected)
    and every place, level in estimate.levels {
      expected.levels.get(place) == level or readings.has(:level(place, level))
    }
    and every channel, inlet in estimate.inlets() {
      expected.inlets().get(channel) == inlet or readings.has(:gate(channel, inlet))
    }
}

fn is_expected(reading: Reading, estimate: Water) -> Bool {
  match reading {
    :level(place, level) => estimate.levels[place] == level
    :gate(channel, inlet) => estimate.inlet(channel) == inlet
  }
}

fn correct(edit estimate: Water, reading: Reading) {
  match reading {
    :level(place, level) => estimate.set_level(place, level)
    :gate(channel, inlet) => estimate.set_inlet(channel, inlet)
  }
}
