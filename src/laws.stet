// What one tick does to the table, in the terms that staff describe it. `Water.flow` is proved to
// keep these laws. They know nothing of its rings and outlets, and share no logic with it.
import ./river { Channel, Outfall, River }
import ./water { Inlet, Water }

pub spec fn gates_moved(river: River, jammed: [Bool], before: Water, after: Water) -> Bool {
  before.fits(river) and after.fits(river) and every id, channel in river.channels {
    has_moved(channel, jammed.get(id) == true, before.inlet(id), after.inlet(id))
  }
}

// A gate goes toward its handle, by its speed or by what's left of the way. A jammed gate stays as
// it is, and so does any other inlet.
pub spec fn has_moved(channel: Channel, is_jammed: Bool, before: Inlet, after: Inlet) -> Bool {
  speed = if is_jammed { 0 } else { channel.gate?.speed else 0 }
  after.handle == before.handle
    and gap(before.opening, after.opening) <= speed
    and gap(after.opening, after.handle) == max(gap(before.opening, before.handle) - speed, 0)
}

spec fn gap(a: Int, b: Int) -> Int { (a - b).abs() }

pub spec fn channels_advanced(river: River, before: Water, after: Water) -> Bool {
  every id in 0..river.channels.size { has_advanced(before.in_transit(id), after.in_transit(id)) }
}

// A channel's oldest water leaves, and all the rest comes one tick nearer to the end.
pub spec fn has_advanced(before: [u32], after: [u32]) -> Bool {
  after.size == before.size >= 1 and after[..after.size - 1] == before[1..]
}

// What enters a channel comes from its source, and what leaves it goes to its outfall. Nothing else
// changes a level, or reaches the sea.
pub spec fn water_routed(river: River, before: Water, after: Water) -> Bool {
  before.fits(river)
    and after.fits(river)
    and after.drained == before.drained + total_to(river, :sea, arrived(river, before))
    and every place, level in after.levels {
      level
        == kept(river, before, after, place)
          + total_to(river, :place(place), arrived(river, before))
    }
}

// A channel takes no more than its opening, and nothing from below its sill. It takes less than its
// opening only if no water is left above its sill. Both go by the water that was there as the tick
// began, less what channels at the same sill or a higher one took.
pub spec fn intakes_are_right(river: River, before: Water, after: Water) -> Bool {
  before.fits(river) and after.fits(river) and every id, channel in river.channels {
    (amount, opening) = (after.just_entered(id), after.inlet(id).opening)
    left = before.levels[channel.source]
      - total_from(river, channel.source, channel.sill, entered(river, after))
    amount <= opening
      and (amount == 0 or left >= channel.sill)
      and (amount == opening or left <= channel.sill)
  }
}

// Each branch of a fork gets less than one unit more or less than its exact share of what the fork
// took, in proportion to its opening.
pub spec fn shares_are_fair(river: River, after: Water) -> Bool {
  after.fits(river) and every id, channel in river.channels {
    room = fork_total(river, channel, openings(after))
    room == 0 or -room < excess(river, after, id) < room
  }
}

// If one branch's share was rounded up and another's down, the first had the larger fraction, or
// else it didn't lose the tie.
pub spec fn odd_units_are_earned(river: River, after: Water) -> Bool {
  after.fits(river) and every up, winner in river.channels {
    every down, loser in river.channels {
      (gained, lost) = (excess(river, after, up), -excess(river, after, down))
      fraction = fork_total(river, winner, openings(after)) - gained
      if are_one_fork(winner, loser) and gained > 0 and lost > 0 {
        fraction > lost or (fraction == lost and not wins_tie(loser, winner))
      }
    }
  }
}

// The place listed first wins, and the sea comes last. To the same place, the shorter delay wins.
pub spec fn wins_tie(one: Channel, other: Channel) -> Bool {
  if one.outfall == other.outfall { return one.delay < other.delay }
  :place(place) = one.outfall else return false
  :place(other_place) = other.outfall else return true
  place < other_place
}

// How much more than its exact share entered a channel, times its fork's total opening.
pub spec fn excess(river: River, after: Water, id: Int) -> Int {
  channel = river.channels.get(id) else return 0
  (amounts, widths) = (entered(river, after), openings(after))
  (amounts.get(id) else 0) * fork_total(river, channel, widths)
    - (widths.get(id) else 0) * fork_total(river, channel, amounts)
}

pub spec fn are_one_fork(one: Channel, other: Channel) -> Bool {
  one.source == other.source and one.sill == other.sill
}

pub spec fn openings(water: Water) -> [Int] { water.inlets().map(inlet => Int(inlet.opening)) }

// What a place has left once it has let its water out, and before any arrives.
spec fn kept(river: River, before: Water, after: Water, place: Int) -> Int {
  (before.levels.get(place) else 0) - total_from(river, place, 0, entered(river, after))
}

// What entered each channel in the tick that led to `after`.
pub spec fn entered(river: River, after: Water) -> [Int] {
  range_list(0, river.channels.size).map(id => Int(after.just_entered(id)))
}

// What comes out of each channel in the tick that follows `before`.
pub spec fn arrived(river: River, before: Water) -> [Int] {
  range_list(0, river.channels.size).map(id => Int(before.next_to_leave(id)))
}

// Counts the channels that leave a place at this sill or a higher one.
pub spec fn total_from(river: River, place: Int, sill: Int, amounts: [Int]) -> Int {
  total(river, amounts, channel => channel.source == place and channel.sill >= sill)
}

pub spec fn total_to(river: River, outfall: Outfall, amounts: [Int]) -> Int {
  total(river, amounts, channel => channel.outfall == outfall)
}

pub spec fn fork_total(river: River, branch: Channel, amounts: [Int]) -> Int {
  total(river, amounts, channel => are_one_fork(channel, branch))
}

// Takes an amount for each channel, and adds up those of the channels that count.
pub spec fn total(river: River, amounts: [Int], counts: fn(Channel) -> Bool) -> Int {
  range_list(0, river.channels.size)
    .sum(id => if counts(river.channels[id]) { amounts.get(id) else 0 } else { 0 })
}
