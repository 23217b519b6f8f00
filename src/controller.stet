// The exhibit's controller. It's given the river's layout and the gauges' readings, and never the
// script or the real water.
import ./gauges { Reading }
import ./river { River }
import ./water { Water }

pub type Controller {
  // The controller's own river, which flows in step with the real one and is corrected wherever
  // there's a gauge. That's how it knows what's in the channels, which no gauge can see.
  pub readonly estimate: Water,
  ahead: Water,
  lamps: List<Bool>,
}

pub fn Controller.new(river: River) -> Controller {
  lamps = List.filled(river.villages.size, false)
  Controller { estimate: Water(river), ahead: Water(river), lamps }
}

// `village` is a position in `River.villages`.
pub fn Controller.is_lit(self, village: Size) -> Bool { @lamps[village] }

pub fn Controller.tick(edit self, river: River, readings: [Reading]) {
  claim never allocates

  @estimate.flow(river)
  for reading in readings {
    match reading {
      :level(place, level) => @estimate.set_level(place, level)
      :gate(channel, inlet) => @estimate.set_inlet(channel, inlet)
    }
  }

  // The forecast runs a copy ahead, with no more rain and nobody at the gates.
  @ahead.copy_from(@estimate)
  @lamps.fill(false)
  for ticks_ahead in 0..=river.horizon {
    if ticks_ahead > 0 { @ahead.flow(river) }
    for index, village in river.villages {
      if @ahead.floods(village) { @lamps[index] = true }
    }
  }
}
