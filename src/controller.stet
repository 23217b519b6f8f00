// The exhibit's controller. It's given the river's layout and the gauges' readings, and never the
// script or the real water.
import ./gauges { Reading }
import ./river { River }
import ./water { Water }

pub type Controller {
  // The controller's own river, which flows in step with the real one and is corrected wherever
  // there's a gauge. That's how it knows what's in the channels, which no gauge can see.
  pub readonly estimate: Water,

  // A copy of the estimate, run to the horizon with no more rain and nobody at the gates.
  ahead: Water,

  // For each village, the ticks until its last forecast flood is over, or 0 if there's none.
  danger_left: List<Size>,
}

// A dry river with its gates at rest is its own forecast.
pub fn Controller.new(river: River) -> Controller {
  danger_left = List.filled(river.villages.size, Size(0))
  Controller { estimate: Water(river), ahead: Water(river), danger_left }
}

// `village` is a position in `River.villages`.
pub fn Controller.is_lit(self, village: Size) -> Bool { @danger_left[village] > 0 }

pub fn Controller.tick(edit self, river: River, readings: [Reading]) {
  claim never allocates

  @estimate.flow(river)

  // If the gauges show what was expected, the last forecast still stands, and needs one more tick.
  if readings.all(reading => is_expected(reading, @estimate)) {
    @extend_forecast(river)
  } else {
    for reading in readings { correct(edit @estimate, reading) }
    @restart_forecast(river)
  }
}

fn is_expected(reading: Reading, estimate: Water) -> Bool {
  match reading {
    :level(place, level) => estimate.levels[place] == level
    :gate(channel, inlet) => estimate.inlet(channel) == inlet
  }
}

fn correct(edit estimate: Water, reading: Reading) {
  match reading {
    :level(place, level) => estimate.set_level(place, level)
    :gate(channel, inlet) => estimate.set_inlet(channel, inlet)
  }
}

fn Controller.restart_forecast(edit self, river: River) {
  @ahead.copy_from(@estimate)
  for index, village in river.villages { @danger_left[index] = Int(@ahead.floods(village)) }
  for done in 0..Int(river.horizon) {
    @ahead.flow(river)
    for index, village in river.villages {
      if @ahead.floods(village) { @danger_left[index] = done + 2 }
    }
  }
}

fn Controller.extend_forecast(edit self, river: River) {
  @ahead.flow(river)
  for index, village in river.villages {
    edit left = @danger_left[index]
    left = if @ahead.floods(village) { Int(river.horizon) + 1 } else { max(left - 1, 0) }
  }
}
