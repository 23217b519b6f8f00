// Why `Water.flow` keeps the laws: what's true partway through its pass over the outlets.
part of water

// Each list has an item for each channel. The amounts are 0 until the pass has done that channel.
spec data Progress { is_done: List<Bool>, entered: List<Int>, arrived: List<Int> }

spec fn Progress.start(river: River) -> Progress {
  zeros = List.filled(river.channels.size, 0)
  Progress { is_done: List.filled(river.channels.size, false), entered: zeros, arrived: zeros }
}

spec fn Progress.after(self, id: Int, entering: Int, arriving: Int) -> Progress {
  require 0 <= id < @is_done.size, @is_done.size == @entered.size == @arrived.size

  Progress {
    is_done: @is_done.with_item_at(id, true),
    entered: @entered.with_item_at(id, entering),
    arrived: @arrived.with_item_at(id, arriving),
  }
}

// Whether just the outlets before `index` are done.
spec fn Progress.is_at(self, river: River, index: Int) -> Bool {
  @is_done.size == @entered.size == @arrived.size == river.channels.size
    and every at, outlet in river.outlets { @is_done.get(outlet.channel) == (at < index) }
}

spec fn Progress.has_lines(self, before: Water, lines: [Line], cells: [u32]) -> Bool {
  are_rings(lines, cells.size) and every id, line in lines {
    (was, now) = (before.in_transit(id), line.queue(cells))
    if @is_done.get(id) == true {
      laws.has_advanced(was, now)
        and @entered.get(id) == Int(now[now.size - 1])
        and @arrived.get(id) == Int(was[0])
    } else {
      now == was and @entered.get(id) == 0 and @arrived.get(id) == 0
    }
  }
}

spec fn Progress.has_levels(
  self,
  river: River,
  before: Water,
  levels: [Amount],
  drained: Int,
) -> Bool {
  levels.size == before.levels.size
    and drained == before.drained + total_to(river, :sea, @arrived)
    and every place, level in levels {
      level
        == before.levels[place]
          - total_from(river, place, @entered)
          + total_to(river, :place(place), @arrived)
    }
}

// A channel's amount counts at its own two ends, and nowhere else.
proof fn totals_grow(river: River, amounts: [Int], id: Int, amount: Int) {
  require 0 <= id < amounts.size == river.channels.size, amounts[id] == 0

  spec grown = amounts.with_item_at(id, amount)
  claim every place: PlaceId {
    total_from(river, place, grown) - total_from(river, place, amounts)
      == if river.channels[id].source == place { amount } else { 0 }
  } by {
    one_more(river, amounts, id, amount, channel => channel.source == place)
  }

  claim every outfall: Outfall {
    total_to(river, outfall, grown) - total_to(river, outfall, amounts)
      == if river.channels[id].outfall == outfall { amount } else { 0 }
  } by {
    one_more(river, amounts, id, amount, channel => channel.outfall == outfall)
  }
}

proof fn one_more(river: River, amounts: [Int], id: Int, amount: Int, counts: fn(Channel) -> Bool) {
  require 0 <= id < amounts.size == river.channels.size, amounts[id] == 0

  spec grown = amounts.with_item_at(id, amount)
  claim laws.total(river, grown, counts) - laws.total(river, amounts, counts)
    == if counts(river.channels[id]) { amount } else { 0 }

  sum_differs_at(
    range_list(0, river.channels.size),
    id,
    at => if counts(river.channels[at]) { grown.get(at) else 0 } else { 0 },
    at => if counts(river.channels[at]) { amounts.get(at) else 0 } else { 0 },
  )
}
