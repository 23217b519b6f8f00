// The exhibit's controller. It's given the river's layout and the gauges' readings, and never the
// script or the real water.
import ./forecast { Forecast, floods_after }
import ./gauges { Reading }
import ./river { River }
import ./water { Water }

pub type Controller {
  pub readonly river: read River,

  // The controller's own river, which flows in step with the real one and is corrected wherever
  // there's a gauge. That's how it knows what's in the channels, which no gauge can see.
  pub readonly estimate: Water,
  forecast: Forecast,
}
  claim @forecast.is_of(@river, @estimate)

pub fn Controller.new(river: River) -> Controller {
  estimate = Water(river)
  Controller { river, forecast: Forecast(river, estimate), estimate }
}

// `village` is a position in `River.villages`.
pub fn Controller.is_lit(self, village: Size) -> Bool {
  // A lamp is lit exactly when the forecast crosses the bank, between now and the horizon.
  claim result == any ticks in 0..=Int(@river.horizon) {
    floods_after(@river, @estimate, @river.villages[village], ticks)
  }

  @forecast.threatens(village)
}

pub fn Controller.tick(edit self, readings: [Reading]) {
  // The controller believes its level gauges.
  claim every reading in readings { is_believed(reading, readings, @estimate) }
  claim identical(@river, old @river)
  claim never allocates

  spec before = @estimate
  @estimate.flow(@river)

  // If the gauges show what was expected, the last forecast still stands, and needs one more tick.
  if readings.all(reading => is_expected(reading, @estimate)) {
    @forecast.extend(@river, proof_only(before), proof_only(@estimate))
  } else {
    for index, reading in readings {
      invariant every done in 0..index { is_believed(readings[done], readings, @estimate) }

      correct(edit @estimate, reading)
    }

    @forecast.restart(@river, @estimate)
  }
}

// Whether the estimate has the level that was read, unless another reading contradicts it.
pub spec fn is_believed(reading: Reading, readings: [Reading], estimate: Water) -> Bool {
  :level(place, level) = reading else return true
  estimate.levels.get(place) == level or any other in readings {
    other is :level(other_place, other_level) and other_place == place and other_level != level
  }
}

fn is_expected(reading: Reading, estimate: Water) -> Bool {
  match reading {
    :level(place, level) => estimate.levels[place] == level
    :gate(channel, inlet) => estimate.inlet(channel) == inlet
  }
}

fn correct(edit estimate: Water, reading: Reading) {
  match reading {
    :level(place, level) => estimate.set_level(place, level)
    :gate(channel, inlet) => estimate.set_inlet(channel, inlet)
  }
}
