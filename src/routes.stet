// Which places have water still coming to them, if no more rain falls and no gate is turned.
part proofs/routes

import ./laws
import ./river { Channel, River }
import ./water { Water }

// Returns an item for each place.
pub fn water_coming(river: River, water: Water) -> List<Bool> {
  proved require water.fits(river)
  claim is_where_water_is_coming(result, river, water)

  // From upstream to downstream, so that a place is settled before any channel out of it.
  var coming = List.filled(river.places.size, false)
  for at, outlet in reverse river.outlets {
    invariant coming.size == river.places.size and every place, is_coming in coming {
      is_coming == any done in at..river.outlets.size {
        river.outlets[done].outfall == :place(place)
          and brings_water(coming, river, water, river.outlets[done].channel)
      }
    }

    :place(place) = outlet.outfall else continue
    inlet = water.inlet(outlet.channel)
    is_open = inlet.opening > 0 or inlet.handle > 0
    has_supply = coming[outlet.source] or water.levels[outlet.source] > outlet.sill
    if (is_open and has_supply) or water.is_carrying(outlet.channel) { coming[place] = true }
  }

  coming
}

// Whether these are just the places that some channel brings water to. Channels run downstream, so
// only one list is.
pub spec fn is_where_water_is_coming(coming: [Bool], river: River, water: Water) -> Bool {
  coming.size == river.places.size and every place, is_coming in coming {
    is_coming == any id, channel in river.channels {
      channel.outfall == :place(place) and brings_water(coming, river, water, id)
    }
  }
}

// A channel brings what's in it. Unless its opening and handle are both 0, it also brings what's
// above its sill, and whatever is coming to its source.
spec fn brings_water(coming: [Bool], river: River, water: Water, id: Int) -> Bool {
  channel = river.channels.get(id) else return false
  inlet = water.inlets().get(id) else return false
  level = water.levels.get(channel.source) else return false
  is_barred = inlet.opening == 0 and inlet.handle == 0
  water.in_transit(id).any(batch => batch > 0)
    or (not is_barred and (level > channel.sill or coming.get(channel.source) == true))
}
