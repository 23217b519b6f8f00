// What the gauges show. Readings are all that passes from the table to the controller.
import ./river { ChannelId, Gauge, PlaceId }
import ./water { Amount, Inlet, Water }

pub type Reading = level(PlaceId, Amount) | gate(ChannelId, Inlet)

// Returns room for a reading from each gauge.
pub fn blank_readings(gauges: [Gauge]) -> List<Reading> {
  List.filled(gauges.size, Reading.level(0, 0))
}

// Overwrites `readings`, which has one for each gauge.
pub fn read_all(gauges: [Gauge], water: Water, edit readings: [Reading]) {
  require readings.size == gauges.size
  claim every index, reading in readings { is_true_reading(reading, gauges[index], water) }

  for index, gauge in gauges { readings[index] = read(gauge, water) }
}

pub spec fn is_true_reading(reading: Reading, gauge: Gauge, water: Water) -> Bool {
  match reading {
    :level(place, level) => gauge == :level(place) and water.levels.get(place) == level
    :gate(channel, inlet) => gauge == :gate(channel) and water.inlets().get(channel) == inlet
  }
}

// Whether the estimate has the real level or inlet wherever there's a gauge, and what was expected
// everywhere else.
pub spec fn is_estimate(gauges: [Gauge], expected: Water, real: Water, estimate: Water) -> Bool {
  estimate.carries_the_same(expected)
    and every place, level in estimate.levels {
      (if gauges.has(:level(place)) { real } else { expected }).levels.get(place) == level
    }
    and every channel, inlet in estimate.inlets() {
      (if gauges.has(:gate(channel)) { real } else { expected }).inlets().get(channel) == inlet
    }
}

fn read(gauge: Gauge, water: Water) -> Reading {
  match gauge {
    :level(place) => :level(place, water.levels[place])
    :gate(channel) => :gate(channel, water.inlet(channel))
  }
}
