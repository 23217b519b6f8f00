// Why `Water.flow` keeps the laws: what's true partway through its pass over the outlets.
part of water

// Each list has an item for each channel. The amounts are 0 until the pass has done that channel.
spec data Progress { is_done: List<Bool>, entered: List<Int>, arrived: List<Int> }

spec fn Progress.start(river: River) -> Progress {
  zeros = List.filled(river.channels.size, 0)
  Progress { is_done: List.filled(river.channels.size, false), entered: zeros, arrived: zeros }
}

spec fn Progress.after(self, id: Int, entering: Int, arriving: Int) -> Progress {
  require 0 <= id < @is_done.size, @is_done.size == @entered.size == @arrived.size

  Progress {
    is_done: @is_done.with_item_at(id, true),
    entered: @entered.with_item_at(id, entering),
    arrived: @arrived.with_item_at(id, arriving),
  }
}

// Whether just the outlets before `index` are done.
spec fn Progress.is_at(self, river: River, index: Int) -> Bool {
  @is_done.size == @entered.size == @arrived.size == river.channels.size
    and every at, outlet in river.outlets { @is_done.get(outlet.channel) == (at < index) }
}

spec fn Progress.has_lines(self, before: Water, lines: [Line], cells: [u32]) -> Bool {
  are_rings(lines, cells.size) and every id, line in lines {
    (was, now) = (before.in_transit(id), line.queue(cells))
    if @is_done.get(id) == true {
      laws.has_advanced(was, now)
        and @entered.get(id) == Int(now[now.size - 1])
        and @arrived.get(id) == Int(was[0])
    } else {
      now == was and @entered.get(id) == 0 and @arrived.get(id) == 0
    }
  }
}

spec fn Progress.has_levels(
  self,
  river: River,
  before: Water,
  levels: [Amount],
  drained: Int,
) -> Bool {
  levels.size == before.levels.size
    and drained == before.drained + total_to(river, :sea, @arrived)
    and every place, level in levels {
      level
        == before.levels[place]
          - total_from(river, place, 0, @entered)
          + total_to(river, :place(place), @arrived)
    }
}

// How far above its sill the water stands for an outlet, as the law reckons it so far.
spec fn Progress.spare(self, river: River, before: Water, outlet: Outlet) -> Int {
  (before.levels.get(outlet.source) else 0)
    - total_from(river, outlet.source, outlet.sill, @entered)
    - outlet.sill
}

// Nothing has yet reached the outlets still to come, or gone out below their sills.
spec fn Progress.has_sources(
  self,
  river: River,
  before: Water,
  levels: [Amount],
  index: Int,
) -> Bool {
  every at, outlet in river.outlets {
    at < index or (levels.get(outlet.source) else 0) - outlet.sill == @spare(river, before, outlet)
  }
}

// The outlets that are done keep the law, except that the latest fork has `rest` still to take.
spec fn Progress.has_intakes(
  self,
  river: River,
  before: Water,
  lines: [Line],
  index: Int,
  rest: Int,
) -> Bool {
  0 <= index <= river.outlets.size and every at in 0..index {
    (outlet, latest) = (river.outlets[at], river.outlets[index - 1])
    (amount, spare) = (@entered.get(outlet.channel) else 0, @spare(river, before, outlet))
    to_come = if outlet.source == latest.source and outlet.sill == latest.sill { rest } else { 0 }
    amount <= opening_of(lines, outlet)
      and (amount == 0 or spare >= 0)
      and (amount == opening_of(lines, outlet) or spare <= to_come)
  }
}

spec fn opening_of(lines: [Line], outlet: Outlet) -> Int {
  lines.get(outlet.channel)?.inlet.opening else 0
}

// A channel's amount counts at its own two ends, and nowhere else.
proof fn totals_grow(river: River, amounts: [Int], id: Int, amount: Int) {
  require 0 <= id < amounts.size == river.channels.size, amounts[id] == 0

  spec grown = amounts.with_item_at(id, amount)
  claim every place: PlaceId {
    every sill: u32 {
      total_from(river, place, sill, grown) - total_from(river, place, sill, amounts)
        == if river.channels[id].source == place and river.channels[id].sill >= sill {
          amount
        } else {
          0
        }
    }
  } by {
    one_more(
      river,
      amounts,
      id,
      amount,
      channel => channel.source == place and channel.sill >= sill,
    )
  }

  claim every outfall: Outfall {
    total_to(river, outfall, grown) - total_to(river, outfall, amounts)
      == if river.channels[id].outfall == outfall { amount } else { 0 }
  } by {
    one_more(river, amounts, id, amount, channel => channel.outfall == outfall)
  }
}

proof fn one_more(river: River, amounts: [Int], id: Int, amount: Int, counts: fn(Channel) -> Bool) {
  require 0 <= id < amounts.size == river.channels.size, amounts[id] == 0

  spec grown = amounts.with_item_at(id, amount)
  claim laws.total(river, grown, counts) - laws.total(river, amounts, counts)
    == if counts(river.channels[id]) { amount } else { 0 }

  sum_differs_at(
    range_list(0, river.channels.size),
    id,
    at => if counts(river.channels[at]) { grown.get(at) else 0 } else { 0 },
    at => if counts(river.channels[at]) { amounts.get(at) else 0 } else { 0 },
  )
}

pub proof fn equal_by_parts(a: Water, b: Water) {
  require a.levels == b.levels, a.inlets() == b.inlets(), a.carries_the_same(b)
  claim a == b
}

// Two sets of jams give the same tick if they differ only at gates with nowhere to go.
pub proof fn idle_jams_change_nothing(river: River, water: Water, jammed: [Bool], other: [Bool]) {
  require every id, inlet in water.inlets() {
    if river.channels.get(id) is some(channel) and not inlet.is_idle(channel) {
      (jammed.get(id) == true) == (other.get(id) == true)
    }
  }

  claim forecast.after_tick(river, water, jammed) == forecast.after_tick(river, water, other)
}
