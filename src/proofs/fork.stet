// Why a Division is fair, and why the laws follow once every fork has had one.
part of water

spec fn openings_of(lines: [Line], outlets: [Outlet]) -> [Int] {
  outlets.map(outlet => opening_of(lines, outlet))
}

spec fn whole_of(water: Int, opening: Int, room: Int) -> Int {
  if room > 0 { water * opening / room } else { 0 }
}

spec fn fraction_of(water: Int, opening: Int, room: Int) -> Int {
  if room > 0 { water * opening % room } else { 0 }
}

spec fn wholes_of(water: Int, openings: [Int], room: Int) -> [Int] {
  openings.map(opening => whole_of(water, opening, room))
}

spec fn fractions_of(water: Int, openings: [Int], room: Int) -> [Int] {
  openings.map(opening => fraction_of(water, opening, room))
}

spec fn count_above(lost: [Int], limit: Int) -> Int { lost.count(fraction => fraction > limit) }

spec fn Split.is_of(self, middle: Int, lost: [Int]) -> Bool {
  0 <= @most_below <= middle < @least_above
    and @count_above == count_above(lost, @most_below)
    and @count_above == count_above(lost, @least_above - 1)
}

spec fn Division.wins(self, index: Int, fraction: Int) -> Bool {
  fraction > @cutoff or (fraction == @cutoff and index < @tie_end)
}

spec fn Division.share_of(self, index: Int, opening: Int) -> Int {
  if @water == 0 { return 0 }
  if @water == @room { return opening }
  whole_of(@water, opening, @room) + Int(@wins(index, fraction_of(@water, opening, @room)))
}

spec fn Division.shares(self, start: Int, openings: [Int]) -> [Int] {
  range_list(0, openings.size).map(at => @share_of(start + at, openings[at]))
}

// How much more than its exact share a branch got, in `room`ths of a unit.
spec fn excess_of(share: Int, water: Int, opening: Int, room: Int) -> Int {
  share * room - opening * water
}

// The laws of one fork, whose branches are in the order that they win ties.
spec fn is_divided(water: Int, openings: [Int], shares: [Int]) -> Bool {
  opaque

  room = openings.sum()
  shares.size == openings.size and shares.sum() == water and every up, share in shares {
    gained = excess_of(share, water, openings[up], room)
    0 <= share <= openings[up]
      and (water < room or share == openings[up])
      and (room == 0 or -room < gained < room)
      and every down, other in shares {
        lost = -excess_of(other, water, openings[down], room)
        if gained > 0 and lost > 0 {
          room - gained > lost or (room - gained == lost and up < down)
        }
      }
  }
}

proof fn dry_or_full(division: Division, start: Int, openings: [Int]) {
  require every opening in openings { opening >= 0 }
  require division.room == openings.sum(), division.water == 0 or division.water == division.room
  claim is_divided(division.water, openings, division.shares(start, openings))

  spec shares = division.shares(start, openings)
  prove shares.sum() == division.water
}

proof fn parts_of(water: Int, opening: Int, room: Int) {
  require 0 <= water < room, opening >= 0
  claim whole_of(water, opening, room) * room + fraction_of(water, opening, room) == opening * water
  claim 0 <= fraction_of(water, opening, room) < room and whole_of(water, opening, room) >= 0
  claim whole_of(water, opening, room) + Int(fraction_of(water, opening, room) > 0) <= opening
}

// The fractions add up to the units left over, and each is less than one.
proof fn enough_lost(water: Int, openings: [Int], room: Int) {
  require 0 <= water < room, every opening in openings { opening >= 0 }

  spec lost = fractions_of(water, openings, room)
  spec given = wholes_of(water, openings, room).sum()
  claim given * room <= openings.sum() * water <= (given + count_above(lost, 0)) * room
  claim count_above(lost, room) == 0

  if openings.last() is some(last) {
    spec rest = openings[..openings.size - 1]
    enough_lost(water, rest, room)
    parts_of(water, last, room)
  }
}

proof fn fewer_above(lost: [Int], high: Int, other: Int) {
  claim if high <= other { count_above(lost, other) <= count_above(lost, high) }
  claim count_above(lost, high - 1)
    == count_above(lost, high) + lost.count(fraction => fraction == high)
  claim if high - 1 <= other { count_above(lost, other) <= count_above(lost, high - 1) }
}

proof fn shares_add_up(division: Division, start: Int, openings: [Int]) {
  require 0 < division.water < division.room, start <= division.tie_end

  spec lost = fractions_of(division.water, openings, division.room)
  claim division.shares(start, openings).sum()
    == wholes_of(division.water, openings, division.room).sum()
      + count_above(lost, division.cutoff)
      + lost[..min(division.tie_end - start, lost.size)].count(
        fraction => fraction == division.cutoff
      )

  if openings.last() is some(last) {
    spec rest = openings[..openings.size - 1]
    shares_add_up(division, start, rest)
    prove lost
      == fractions_of(division.water, rest, division.room)
        + [fraction_of(division.water, last, division.room)]
    prove wholes_of(division.water, openings, division.room)
      == wholes_of(division.water, rest, division.room)
        + [whole_of(division.water, last, division.room)]
    prove division.shares(start, openings)
      == division.shares(start, rest) + [division.share_of(start + rest.size, last)]
  }
}

proof fn cutoff_divides(division: Division, start: Int, openings: [Int]) {
  require every opening in openings { opening >= 0 }
  require 0 < division.water < division.room, division.room == openings.sum()
  require start <= division.tie_end <= start + openings.size
  require division.cutoff >= 1 or (division.cutoff == 0 and division.tie_end == start)
  require division.water
    == wholes_of(division.water, openings, division.room).sum()
      + count_above(fractions_of(division.water, openings, division.room), division.cutoff)
      + fractions_of(division.water, openings, division.room)[..division.tie_end - start]
        .count(fraction => fraction == division.cutoff)
  claim is_divided(division.water, openings, division.shares(start, openings))

  shares_add_up(division, start, openings)
  spec shares = division.shares(start, openings)
  spec lost = fractions_of(division.water, openings, division.room)
  prove every at, share in shares {
    0 <= share <= openings[at]
      and 0 <= lost[at] < division.room
      and excess_of(share, division.water, openings[at], division.room)
        == (if division.wins(start + at, lost[at]) { division.room } else { 0 }) - lost[at]
  } by {
    parts_of(division.water, openings[at], division.room)
  }
}

// What enters each outlet, in the forks that a tick has begun.
spec data Plan { shares: List<Int> }

// Whether the plan runs to the end of the fork that's under way, and each fork in it is fair.
spec fn Plan.is_fair(self, outlets: [Outlet], openings: [Int]) -> Bool {
  @shares.size <= outlets.size == openings.size and every start in 0..@shares.size {
    end = start + outlets[start].fork_size
    if starts_fork(outlets, start) {
      end <= @shares.size
        and is_divided(@shares[start..end].sum(), openings[start..end], @shares[start..end])
    }
  }
}

// Whether what's left of the plan is the rest of one fork, as the division has it.
spec fn Plan.is_at(
  self,
  outlets: [Outlet],
  openings: [Int],
  index: Int,
  division: Division,
) -> Bool {
  0 <= index <= @shares.size <= openings.size
    and starts_fork(outlets, @shares.size)
    and every at in index..@shares.size {
      not starts_fork(outlets, at)
        and @shares[at] == division.share_of(at, openings[at])
        and 0 <= @shares[at] <= openings[at]
    }
}

spec fn Plan.to_come(self, index: Int) -> Int {
  if 0 <= index <= @shares.size { @shares[index..].sum() } else { 0 }
}

// Whether the rest of the fork takes all the spare water, or else is full.
spec fn Plan.uses(self, openings: [Int], index: Int, spare: Int) -> Bool {
  0 <= index <= @shares.size <= openings.size
    and @to_come(index) <= spare
    and (@to_come(index) == spare
      or every at in index..@shares.size { @shares[at] == openings[at] })
}

proof fn fork_is_planned(
  plan: Plan,
  outlets: [Outlet],
  openings: [Int],
  shares: [Int],
  water: Int,
) {
  require are_forked(outlets), plan.is_fair(outlets, openings), plan.shares.size < outlets.size
  require starts_fork(outlets, plan.shares.size), shares.size == outlets[plan.shares.size].fork_size
  require is_divided(water, openings[plan.shares.size..plan.shares.size + shares.size], shares)

  spec grown = Plan { shares: plan.shares + shares }
  claim grown.is_fair(outlets, openings) and grown.to_come(plan.shares.size) == water
  claim every at in plan.shares.size..grown.shares.size {
    0 <= grown.shares[at] <= openings[at]
      and (water < openings[plan.shares.size..grown.shares.size].sum()
        or grown.shares[at] == openings[at])
  }
}

// The position of the first outlet in the same fork.
spec fn fork_start(outlets: [Outlet], index: Int) -> Int {
  require 0 <= index < outlets.size
  claim 0 <= result <= index and starts_fork(outlets, result)
  claim every at in result + 1..=index { not starts_fork(outlets, at) }
  claim outlets[result].source == outlets[index].source
    and outlets[result].sill == outlets[index].sill

  if starts_fork(outlets, index) { index } else { fork_start(outlets, index - 1) }
}

proof fn fork_is_together(outlets: [Outlet], start: Int, index: Int) {
  require are_in_order(outlets), are_forked(outlets)
  require 0 <= start < outlets.size, starts_fork(outlets, start), 0 <= index < outlets.size
  claim (start <= index < start + outlets[start].fork_size)
    == (outlets[index].source == outlets[start].source
      and outlets[index].sill == outlets[start].sill)
}

spec fn by_outlet(outlets: [Outlet], amounts: [Int]) -> [Int] {
  outlets.map(outlet => amounts.get(outlet.channel) else 0)
}

// Adds up the amounts of these outlets' channels, by going through every channel.
spec fn total_of(outlets: [Outlet], channel_count: Int, amounts: [Int]) -> Int {
  range_list(0, channel_count)
    .sum(id => if has_channel(outlets, id) { amounts.get(id) else 0 } else { 0 })
}

spec fn has_channel(outlets: [Outlet], id: Int) -> Bool {
  any outlet in outlets { outlet.channel == id }
}

proof fn total_by_outlet(outlets: [Outlet], channel_count: Int, amounts: [Int]) {
  require outlets.all_distinct(outlet => outlet.channel)
  require every outlet in outlets { outlet.channel < channel_count }
  claim total_of(outlets, channel_count, amounts) == by_outlet(outlets, amounts).sum()

  if outlets.last() is some(last) {
    spec rest = outlets[..outlets.size - 1]
    total_by_outlet(rest, channel_count, amounts)
    sum_differs_at(
      range_list(0, channel_count),
      last.channel,
      id => if has_channel(outlets, id) { amounts.get(id) else 0 } else { 0 },
      id => if has_channel(rest, id) { amounts.get(id) else 0 } else { 0 },
    )
  }
}

spec fn outlet_of(river: River, id: Int) -> Int {
  require 0 <= id < river.channels.size
  claim 0 <= result < river.outlets.size and river.outlets[result].channel == id

  river.outlets.find_where(outlet => outlet.channel == id) else 0
}

proof fn total_of_fork(river: River, start: Int, branch: Channel, amounts: [Int]) {
  require 0 <= start < river.outlets.size, starts_fork(river.outlets, start)
  require branch.source == river.outlets[start].source, branch.sill == river.outlets[start].sill

  spec end = start + river.outlets[start].fork_size
  claim laws.fork_total(river, branch, amounts)
    == by_outlet(river.outlets, amounts)[start..end].sum()

  spec branches = river.outlets[start..end]

  prove every id, channel in river.channels {
    has_channel(branches, id) == laws.are_one_fork(channel, branch)
  }

  total_by_outlet(branches, river.channels.size, amounts)
}

spec fn is_carried_out(river: River, after: Water) -> Bool {
  after.fits(river)
    and Plan { shares: by_outlet(river.outlets, laws.entered(river, after)) }.is_fair(
      river.outlets,
      by_outlet(river.outlets, laws.openings(after)),
    )
}

proof fn pair_is_fair(river: River, after: Water, up: Int, down: Int) {
  require is_carried_out(river, after),
    0 <= up < river.channels.size,
    0 <= down < river.channels.size
  require laws.are_one_fork(river.channels[up], river.channels[down])

  spec room = laws.fork_total(river, river.channels[up], laws.openings(after))
  spec gained = laws.excess(river, after, up)
  spec lost = -laws.excess(river, after, down)
  claim room == 0 or -room < gained < room
  claim if gained > 0 and lost > 0 {
    room - gained > lost
      or (room - gained == lost and not laws.wins_tie(river.channels[down], river.channels[up]))
  }

  spec a = outlet_of(river, up)
  spec b = outlet_of(river, down)
  spec start = fork_start(river.outlets, a)
  spec end = start + river.outlets[start].fork_size
  fork_is_together(river.outlets, start, a)
  spec shares = by_outlet(river.outlets, laws.entered(river, after))[start..end]
  spec openings = by_outlet(river.outlets, laws.openings(after))[start..end]
  excess_by_outlet(river, after, start, a)
  excess_by_outlet(river, after, start, b)
  pair_of_divided(shares.sum(), openings, shares, a - start, b - start)
}

proof fn pair_of_divided(water: Int, openings: [Int], shares: [Int], up: Int, down: Int) {
  require is_divided(water, openings, shares), openings.size == shares.size
  require 0 <= up < shares.size, 0 <= down < shares.size

  spec room = openings.sum()
  spec gained = excess_of(shares[up], water, openings[up], room)
  spec lost = -excess_of(shares[down], water, openings[down], room)
  claim room == 0 or -room < gained < room
  claim if gained > 0 and lost > 0 {
    room - gained > lost or (room - gained == lost and up < down)
  }
}

proof fn excess_by_outlet(river: River, after: Water, start: Int, at: Int) {
  require 0 <= start < river.outlets.size, starts_fork(river.outlets, start)
  require start <= at < start + river.outlets[start].fork_size

  spec end = start + river.outlets[start].fork_size
  spec id = river.outlets[at].channel
  spec shares = by_outlet(river.outlets, laws.entered(river, after))[start..end]
  spec openings = by_outlet(river.outlets, laws.openings(after))[start..end]
  claim laws.fork_total(river, river.channels[id], laws.openings(after)) == openings.sum()
  claim laws.excess(river, after, id)
    == excess_of(shares[at - start], shares.sum(), openings[at - start], openings.sum())

  total_of_fork(river, start, river.channels[id], laws.entered(river, after))
}

proof fn forks_are_fair(river: River, after: Water) {
  require is_carried_out(river, after)
  claim laws.shares_are_fair(river, after) and laws.odd_units_are_earned(river, after)

  prove every id, channel in river.channels {
    room = laws.fork_total(river, channel, laws.openings(after))
    room == 0 or -room < laws.excess(river, after, id) < room
  } by {
    pair_is_fair(river, after, id, id)
  }

  prove every up, winner in river.channels {
    every down, loser in river.channels {
      (gained, lost) = (laws.excess(river, after, up), -laws.excess(river, after, down))
      fraction = laws.fork_total(river, winner, laws.openings(after)) - gained
      if laws.are_one_fork(winner, loser) and gained > 0 and lost > 0 {
        fraction > lost or (fraction == lost and not laws.wins_tie(loser, winner))
      }
    }
  } by {
    if laws.are_one_fork(winner, loser) { pair_is_fair(river, after, up, down) }
  }
}
