// Everything on the table that moves: the water, and the gates. It's three flat lists of plain
// numbers, so a copy is three block moves.
part fork, proofs/fork, proofs/water

import ./forecast
import ./laws { has_moved, total_from, total_to }
import ./river {
  Channel, ChannelId, Outfall, Outlet, PlaceId, River, Village, are_forked, are_in_order,
  starts_fork,
}

pub type Amount = Int where it >= 0

// A channel's delay line is the ring `cells[start..end]`, with a cell for each tick of delay. The
// cell at the cursor is the oldest.
data Line { start: Size, end: Size, cursor: Size, inlet: Inlet }

// How wide a channel's inlet is open, and the opening that its gate is moving toward. A channel
// with no gate is always open to its full width.
pub data Inlet { opening: u32, handle: u32 }

// Whether it has nowhere to go, since it's at its handle or its channel has no gate.
pub fn Inlet.is_idle(self, channel: Channel) -> Bool { @opening == @handle or channel.gate is none }

pub type Water {
  pub readonly levels: List<Amount>,
  lines: List<Line>,
  cells: List<u32>,
  pub readonly poured: Int = 0,
  pub readonly drained: Amount = 0,
}
  // All the water poured in is stored, traveling or drained away.
  claim @poured == @levels.sum() + @cells.sum() + @drained
  claim are_rings(@lines, @cells.size)

// Whether each line has a ring of its own among the cells.
spec fn are_rings(lines: [Line], cell_count: Int) -> Bool {
  every line in lines { line.start <= line.cursor < line.end <= cell_count }
    and every later in 0..lines.size {
      every earlier in 0..later { lines[earlier].end <= lines[later].start }
    }
}

spec fn Line.queue(self, cells: [u32]) -> [u32] {
  if not (@start <= @cursor <= @end <= cells.size) { return [] }
  cells[@cursor..@end] + cells[@start..@cursor]
}

// Returns a dry table.
pub fn Water.new(river: River) -> Water {
  claim result.poured == 0 and result.fits(river)
  claim every id, channel in river.channels { result.in_transit(id).size == channel.delay }
  claim every id, channel in river.channels {
    opening = if channel.gate is some(gate) { gate.first_opening } else { channel.width }
    result.inlet(id) == Inlet { opening, handle: opening }
  }

  var lines = List<Line>(), start: Size = 0
  for id, channel in river.channels {
    invariant lines.size == id and are_rings(lines, start)
    invariant every done, line in lines { line.end - line.start == river.channels[done].delay }

    opening = channel.gate?.first_opening else channel.width
    end = start + channel.delay
    lines.push(Line { start, end, cursor: start, inlet: Inlet { opening, handle: opening } })
    start = end
  }

  Water { levels: List.filled(river.places.size, 0), lines, cells: List.filled(start, u32(0)) }
}

// Overwrites this with another state of the same river.
pub fn Water.copy_from(edit self, other: Water) {
  claim self == other
  claim never allocates

  @levels.copy_from(other.levels)
  @lines.copy_from(other.lines)
  @cells.copy_from(other.cells)
  @poured = other.poured
  @drained = other.drained
}

pub fn Water.stored(self) -> Int {
  claim result == @levels.sum()

  @levels.sum(level => Int(level))
}

// There's a cell for every tick of delay, so adding them up for each row of a CSV would be slow.
pub fn Water.traveling(self) -> Int {
  claim result == @cells.sum()

  @poured - @stored() - @drained
}

// Whether this has a level for each of the river's places, and a line for each of its channels.
pub spec fn Water.fits(self, river: River) -> Bool {
  @levels.size == river.places.size and @lines.size == river.channels.size
}

// What's traveling in a channel, with a batch for each tick, from the oldest to the newest.
pub spec fn Water.in_transit(self, channel: Int) -> [u32] {
  line = @lines.get(channel) else return []
  line.queue(@cells)
}

pub spec fn Water.just_entered(self, channel: Int) -> u32 { @in_transit(channel).last() else 0 }

pub spec fn Water.next_to_leave(self, channel: Int) -> u32 { @in_transit(channel).first() else 0 }

// Whether the two have the same water in their channels and in the sea. That's all that there is
// besides the levels and the inlets, and no gauge can see it.
pub spec fn Water.carries_the_same(self, other: Water) -> Bool {
  @cells == other.cells
    and @drained == other.drained
    and @lines.size == other.lines.size
    and every id, line in @lines { line == Line { ..other.lines[id], inlet: line.inlet } }
}

pub spec fn Water.inlets(self) -> [Inlet] { @lines.map(line => line.inlet) }

pub fn Water.inlet(self, channel: ChannelId) -> Inlet {
  claim @inlets().get(channel) == result

  @lines[channel].inlet
}

// Whether any water is traveling in a channel.
pub fn Water.is_carrying(self, channel: ChannelId) -> Bool {
  claim result == @in_transit(channel).any(batch => batch > 0)

  line = @lines[channel]

  // A loop with no early exit is vectorized, which matters for a long, empty channel.
  var most: u32 = 0
  for at in line.start..line.end {
    invariant (most > 0) == @cells[line.start..at].any(batch => batch > 0)

    most = max(most, @cells[at])
  }

  most > 0
}

pub fn Water.floods(self, village: Village) -> Bool { @levels[village.place] > village.bank }

pub fn Water.pour(edit self, place: PlaceId, amount: Amount) {
  claim @poured == old @poured + amount

  @levels[place] += amount
  @poured += amount
}

pub fn Water.turn_handle(edit self, channel: ChannelId, handle: u32) {
  @lines[channel].inlet.handle = handle
}

// Corrects an estimate. The difference counts as water that was poured in or scooped out.
pub fn Water.set_level(edit self, place: PlaceId, level: Amount) {
  @poured += level - @levels[place]
  @levels[place] = level
}

// Corrects an estimate. A real gate only moves by `turn_handle` and `flow`.
pub fn Water.set_inlet(edit self, channel: ChannelId, inlet: Inlet) {
  @lines[channel].inlet = inlet
}

// Lets one tick pass. `jammed` is true at each channel whose gate can't move in it, and may stop
// after the last of those. A jam isn't kept in the Water, so no gauge or copy can give one away.
// It's inline so that a forecast, which has no jams, doesn't pay to look for them.
pub inline fn Water.flow(edit self, river: River, jammed: [Bool] = []) {
  require @levels.size == river.places.size and @lines.size == river.channels.size
  claim @poured == old @poured
  claim laws.gates_moved(river, jammed, old self, self)
  claim laws.channels_advanced(river, old self, self)
  claim laws.water_routed(river, old self, self)
  claim laws.intakes_are_right(river, old self, self)
  claim laws.shares_are_fair(river, self)
  claim laws.odd_units_are_earned(river, self)
  claim never allocates

  move_gates(edit @lines, river, jammed)
  @move_water(river)
}

// The rest of a tick, once the gates have moved.
inline fn Water.move_water(edit self, river: River) {
  proved require @fits(river)
  claim @poured == old @poured and @fits(river) and @inlets() == (old self).inlets()
  claim laws.channels_advanced(river, old self, self)
  claim laws.water_routed(river, old self, self)
  claim laws.intakes_are_right(river, old self, self)
  claim laws.shares_are_fair(river, self)
  claim laws.odd_units_are_earned(river, self)

  // The outlets run from downstream to upstream, so each place has let its water out before more
  // reaches it. That's what lets one pass do both jobs.
  spec moved = @lines
  spec var progress = Progress.start(river)
  spec openings = openings_of(moved, river.outlets)
  var division = Division {}, plan: ProofOnly<Plan> = proof_only(Plan { shares: [] })
  for index, outlet in river.outlets {
    invariant @lines.size == moved.size
      and every id, line in @lines { line.inlet == moved[id].inlet }
    invariant progress.is_at(river, index) and progress.has_lines(old self, @lines, @cells)
    invariant progress.has_levels(river, old self, @levels, @drained)
    invariant progress.has_sources(river, old self, @levels, index)
    invariant progress.has_intakes(river, old self, moved, index, plan.to_come(index))
    invariant plan.is_fair(river.outlets, openings)
    invariant plan.is_at(river.outlets, openings, index, division)
    invariant starts_fork(river.outlets, index)
      or plan.uses(
        openings,
        index,
        max(@levels[river.outlets[index].source] - river.outlets[index].sill, 0),
      )
    invariant every at in 0..index {
      progress.entered[river.outlets[at].channel] == plan.shares[at]
    }

    spare = max(@levels[outlet.source] - outlet.sill, 0)
    entering =
      intake(river.outlets, index, @lines, spare, edit division, proof_only(moved), edit plan)
    @levels[outlet.source] -= entering
    arriving = pass(edit @lines, edit @cells, outlet.channel, entering)
    match outlet.outfall {
      :place(place) => @levels[place] += arriving
      :sea => @drained += arriving
    }

    proof totals_grow(river, progress.entered, outlet.channel, entering)
    proof totals_grow(river, progress.arrived, outlet.channel, arriving)
    spec progress = progress.after(outlet.channel, entering, arriving)
  }

  prove every id in 0..river.channels.size { progress.is_done[id] }
  prove progress.entered == laws.entered(river, self)
  prove progress.arrived == laws.arrived(river, old self)
  prove plan.shares == by_outlet(river.outlets, laws.entered(river, self))
  prove openings == by_outlet(river.outlets, laws.openings(self))
  proof forks_are_fair(river, self)
}

inline fn move_gates(edit lines: [Line], river: River, jammed: [Bool]) {
  proved require lines.size == river.channels.size
  claim every id, line in lines {
    line == Line { ..(old lines)[id], inlet: line.inlet }
      and has_moved(river.channels[id], jammed.get(id) == true, (old lines)[id].inlet, line.inlet)
  }

  for index, id in river.gated {
    invariant every other, line in lines {
      before = (old lines)[other]
      line == Line { ..before, inlet: line.inlet }
        and if river.gated[..index].has(other) {
          has_moved(river.channels[other], jammed.get(other) == true, before.inlet, line.inlet)
        } else {
          line == before
        }
    }

    if jammed.get(id) != true { lines[id].inlet.move(river.gate(id).speed) }
  }
}

// Returns how much of the spare water enters an outlet. A fork's first outlet divides the water for
// them all, and `division` carries that to the others.
inline fn intake(
  outlets: [Outlet],
  index: Size,
  lines: [Line],
  spare: Amount,
  edit division: Division,
  moved: ProofOnly<List<Line>>,
  edit plan: ProofOnly<Plan>,
) -> u32 {
  proved require index < outlets.size, are_forked(outlets)
  proved require lines.size == moved.size, every id, line in lines { line.inlet == moved[id].inlet }
  spec openings = openings_of(moved, outlets)
  proved require plan.is_fair(outlets, openings), plan.is_at(outlets, openings, index, division)
  proved require starts_fork(outlets, index) or plan.uses(openings, index, spare)
  claim plan.is_fair(outlets, openings) and plan.is_at(outlets, openings, index + 1, division)
  claim plan.uses(openings, index + 1, spare - result)
  claim (old plan).shares.is_prefix_of(plan.shares) and result == plan.shares[index]
  claim result <= spare and result <= opening_of(moved, outlets[index])
  claim if result < opening_of(moved, outlets[index]) or spare <= (old plan).to_come(index) {
    spare - result <= plan.to_come(index + 1)
  }

  outlet = outlets[index]
  opening = lines[outlet.channel].inlet.opening
  if outlet.fork_size == 1 {
    entering = min(spare, Int(opening))
    plan = proof_only(Plan { shares: plan.shares + [entering] })
    return u32(entering)
  }

  if outlet.fork_size > 1 {
    branches = outlets[index..index + outlet.fork_size]
    division = divide(spare, branches, index, lines)
    prove openings_of(lines, branches) == openings[index..index + outlet.fork_size]
    spec shares = division.shares(index, openings_of(lines, branches))
    proof fork_is_planned(plan, outlets, openings, shares, division.water)
    plan = proof_only(Plan { shares: plan.shares + shares })
  }

  prove index < plan.shares.size and plan.uses(openings, index, spare)
  prove plan.to_come(index) == plan.shares[index] + plan.to_come(index + 1)
  division.share(index, opening)
}

// Moves one channel's water on by a tick, and returns what comes out of it.
inline fn pass(edit lines: [Line], edit cells: [u32], channel: ChannelId, entering: u32) -> u32 {
  proved require are_rings(lines, cells.size)
  claim are_rings(lines, cells.size)
  claim cells.sum() + result == (old cells).sum() + entering
  claim every id, line in lines {
    before = (old lines)[id]
    line.inlet == before.inlet
      and if id == channel {
        [result] + line.queue(cells) == before.queue(old cells) + [entering]
      } else {
        line.queue(cells) == before.queue(old cells)
      }
  }

  replace(edit cells[lines[channel].advance()], entering)
}

// Returns the oldest cell's position, and makes that cell the newest.
fn Line.advance(edit self) -> Size {
  replace(edit @cursor, if @cursor + 1 == @end { @start } else { @cursor + 1 })
}

fn Inlet.move(edit self, speed: u32) {
  claim (Int(@opening) - old @opening).abs() <= speed
  claim (Int(@handle) - @opening).abs() == max((Int(@handle) - old @opening).abs() - speed, 0)

  if @opening < @handle {
    @opening += min(speed, @handle - @opening)
  } else {
    @opening -= min(speed, @opening - @handle)
  }
}
