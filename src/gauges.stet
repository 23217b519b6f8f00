// What the gauges show. Readings are all that passes from the table to the controller.
import ./river { ChannelId, Gauge, PlaceId }
import ./water { Amount, Inlet, Water }

pub type Reading = level(PlaceId, Amount) | gate(ChannelId, Inlet)

pub fn read(gauge: Gauge, water: Water) -> Reading {
  match gauge {
    :level(place) => :level(place, water.levels[place])
    :gate(channel) => :gate(channel, water.inlet(channel))
  }
}
