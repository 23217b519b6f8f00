// How a fork divides its water. Each branch gets its exact share rounded down, and the units left
// over go one each to the branches that lost the largest fractions.
//
// A tick can't allocate, so it has nowhere to sort the branches. It searches for the fraction at
// which the units run out instead, and then each share follows from the branch's own opening.
part of water

// A fraction is counted in `room`ths of a unit.
data Division {
  water: Amount = 0,  // what the fork takes in all
  room: Amount = 0,   // its branches' total opening
  cutoff: Int = 0,    // A branch that lost a larger fraction than this gets a unit.
  tie_end: Size = 0,  // So does one that lost just this, if its outlet comes before this one.
}

// `branches` are the outlets from position `start`, in the order that they win ties.
inline fn divide(spare: Amount, branches: [Outlet], start: Size, lines: [Line]) -> Division {
  claim result.water == min(spare, result.room)
    and result.room == openings_of(lines, branches).sum()
  claim is_divided(
    result.water,
    openings_of(lines, branches),
    result.shares(start, openings_of(lines, branches)),
  )

  spec openings = openings_of(lines, branches)
  var room = 0
  for at, branch in branches {
    invariant room == openings[..at].sum()

    room += lines[branch.channel].inlet.opening
  }

  if spare == 0 or spare >= room {
    division = Division { water: min(spare, room), room }
    proof dry_or_full(division, start, openings)
    return division
  }

  var left_over = Int(spare)
  for at, branch in branches {
    invariant left_over == spare - wholes_of(spare, openings, room)[..at].sum()

    left_over -= exact_share(spare, lines[branch.channel].inlet.opening, room).whole
  }

  // The cutoff is from `low` to `high`, and `winners` branches lost more than `high`.
  spec lost = fractions_of(spare, openings, room)
  proof enough_lost(spare, openings, room)
  var low = 1, high = room, winners = 0
  while winners < left_over and low < high {
    invariant low >= 1 and high >= 0
    invariant winners == count_above(lost, high)
      and winners <= left_over <= count_above(lost, low - 1)

    split = split_at(low + (high - low) / 2, spare, room, branches, lines)
    if split.count_above > left_over {
      low = split.least_above
    } else {
      (high, winners) = (split.most_below, split.count_above)
    }
  }

  proof fewer_above(lost, high, low - 1)
  var ties: Size = 0
  while winners < left_over {
    invariant ties <= branches.size and winners <= left_over and (ties == 0 or high >= 1)
    invariant winners == count_above(lost, high) + lost[..ties].count(fraction => fraction == high)

    opening = lines[branches[ties].channel].inlet.opening
    if exact_share(spare, opening, room).fraction == high { winners += 1 }
    ties += 1
  }

  division = Division { water: spare, room, cutoff: high, tie_end: start + ties }
  proof cutoff_divides(division, start, openings)
  division
}

// `index` is the position of the branch's outlet.
fn Division.share(self, index: Size, opening: u32) -> u32 {
  claim result == @share_of(index, opening)

  if @water == 0 { return 0 }
  if @water == @room { return opening }
  ExactShare { whole, fraction } = exact_share(@water, opening, @room)
  whole + u32(fraction > @cutoff or (fraction == @cutoff and index < @tie_end))
}

data ExactShare { whole: u32, fraction: Int }

inline fn exact_share(water: Amount, opening: u32, room: Amount) -> ExactShare {
  claim result.whole == whole_of(water, opening, room)
  claim result.fraction == fraction_of(water, opening, room)

  // Dividing in 64 bits is quicker, and will do for all but the widest channels.
  if water.checked_mul(opening) is some(product) {
    return ExactShare { whole: u32(product / room), fraction: product % room }
  }

  product = i128(water) * opening
  ExactShare { whole: u32(product / room), fraction: Int(product % room) }
}

// How many branches lost more than some fraction, and the nearest losses on each side of it. The
// search jumps to those, so it takes few steps however wide the channels are.
data Split { count_above: Size, least_above: Int, most_below: Int }

fn split_at(middle: Int, water: Amount, room: Amount, branches: [Outlet], lines: [Line]) -> Split {
  require 0 <= middle < room
  claim result.is_of(middle, fractions_of(water, openings_of(lines, branches), room))

  spec lost = fractions_of(water, openings_of(lines, branches), room)
  var split = Split { count_above: 0, least_above: room, most_below: 0 }
  for at, branch in branches {
    invariant 0 <= split.most_below <= middle < split.least_above
    invariant split.count_above == count_above(lost[..at], middle)
    invariant every done in 0..at {
      lost[done] <= split.most_below or lost[done] >= split.least_above
    }

    fraction = exact_share(water, lines[branch.channel].inlet.opening, room).fraction
    if fraction > middle {
      split.count_above += 1
      split.least_above = min(split.least_above, fraction)
    } else {
      split.most_below = max(split.most_below, fraction)
    }
  }

  split
}
