// What one tick does to the table, in the terms that staff describe it. `Water.flow` is proved to
// keep these laws. They know nothing of its rings and outlets, and share no logic with it.
import ./river { Channel, River }
import ./water { Inlet, Water }

pub spec fn gates_moved(river: River, before: Water, after: Water) -> Bool {
  before.fits(river) and after.fits(river) and every id, channel in river.channels {
    has_moved(channel, before.inlet(id), after.inlet(id))
  }
}

// A gate goes toward its handle, by its speed or by what's left of the way. Any other inlet stays
// as it is.
pub spec fn has_moved(channel: Channel, before: Inlet, after: Inlet) -> Bool {
  speed = channel.gate?.speed else 0
  after.handle == before.handle
    and gap(before.opening, after.opening) <= speed
    and gap(after.opening, after.handle) == max(gap(before.opening, before.handle) - speed, 0)
}

spec fn gap(a: Int, b: Int) -> Int { (a - b).abs() }

pub spec fn channels_advanced(river: River, before: Water, after: Water) -> Bool {
  every id in 0..river.channels.size { has_advanced(before.in_transit(id), after.in_transit(id)) }
}

// A channel's oldest water leaves, and all the rest comes one tick nearer to the end.
pub spec fn has_advanced(before: [u32], after: [u32]) -> Bool {
  after.size == before.size >= 1 and after[..after.size - 1] == before[1..]
}
