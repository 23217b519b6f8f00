// Why a place with no water coming never rises.
part of routes

// Whether no channel brings water to any place but these.
pub spec fn is_confined_to(coming: [Bool], river: River, water: Water) -> Bool {
  water.fits(river) and coming.size == river.places.size and every id, channel in river.channels {
    if channel.outfall is :place(place) and coming.get(place) == false {
      not brings_water(coming, river, water, id)
    }
  }
}

pub proof fn stays_confined(
  coming: [Bool],
  river: River,
  jammed: [Bool],
  before: Water,
  after: Water,
) {
  require is_confined_to(coming, river, before)
  require laws.gates_moved(river, jammed, before, after),
    laws.channels_advanced(river, before, after)
  require laws.water_routed(river, before, after), laws.intakes_are_right(river, before, after)
  claim every place, is_coming in coming {
    is_coming or after.levels[place] <= before.levels[place]
  } by {
    never_rises(coming, river, before, after, place)
  }

  claim is_confined_to(coming, river, after)

  prove every id, channel in river.channels {
    if channel.outfall is :place(place) and coming.get(place) == false {
      not brings_water(coming, river, after, id)
    }
  } by {
    never_rises(coming, river, before, after, channel.source)
    counts_itself(river, after, id)
  }
}

proof fn never_rises(coming: [Bool], river: River, before: Water, after: Water, place: Size) {
  require is_confined_to(coming, river, before), laws.water_routed(river, before, after)
  require place < coming.size
  claim coming[place] or after.levels[place] <= before.levels[place]

  if not coming[place] {
    prove laws.total_to(river, :place(place), laws.arrived(river, before)) == 0
  }
}

// What enters a channel is part of what leaves its source at its sill.
proof fn counts_itself(river: River, after: Water, id: Int) {
  require 0 <= id < river.channels.size

  spec channel = river.channels[id]
  claim laws.total_from(river, channel.source, channel.sill, laws.entered(river, after))
    >= after.just_entered(id)
}
