// The run that the report tells of: an exhibit and its keeper, with a record of each village. They
// only move on together, so no record misses a tick.
import ./flood_history { FloodHistory }
import ./exhibit { Exhibit, has_acted }
import ./forecast { after_tick }
import ./keeper { Keeper }
import ./river { River }
import ./script { Actions, Order }
import ./visit { tick_with_orders }
import ./water { Amount }

pub type RealRun {
  pub readonly exhibit: Exhibit,
  pub readonly keeper: Keeper,
  pub readonly histories: List<FloodHistory>,
  pub readonly peaks: List<Amount>,  // each village's highest level
}
  claim @histories.size == @peaks.size == @exhibit.controller.river.villages.size

// For how long a village was flooded in a run, and its highest level.
pub data Toll { flooded_ticks: Size = 0, peak: Amount = 0 }

pub fn RealRun.new(river: River, orders: [Order]) -> RealRun {
  claim every history in result.histories { history.lit.is_empty() and history.flooded.is_empty() }
  claim every peak in result.peaks { peak == 0 }

  RealRun {
    exhibit: Exhibit(river),
    keeper: Keeper(orders),
    histories: List.filled(river.villages.size, FloodHistory()),
    peaks: List.filled(river.villages.size, 0),
  }
}

// `village` is a position in `River.villages`.
pub fn RealRun.toll(self, village: Size) -> Toll {
  Toll { flooded_ticks: @histories[village].flooded_ticks, peak: @peaks[village] }
}

pub fn RealRun.tick(edit self, edit actions: Actions) {
  claim tick_with_orders.calls.size == 1 and Exhibit.tick.calls.size == 1
  claim before tick_with_orders(_, _, given) { given == old actions }
  claim actions.rains == old actions.rains and actions.jammed == old actions.jammed
  claim is_permutation(actions.turns, old actions.turns + old @keeper.due)
  claim after_tick(old @exhibit.controller.river, old @exhibit.water, actions.jammed)
      is some(flowed)
    and has_acted(actions, flowed, @exhibit.water)

  // Each history is told of its own village's lamp, and of the real water there.
  claim @histories.size == old @histories.size
  claim every index, village in @exhibit.controller.river.villages {
    is_lit = @exhibit.controller.is_lit(index)
    is_flooded = @exhibit.water.levels[village.place] > village.bank
    @histories[index].lit == (old @histories)[index].lit + [is_lit]
      and @histories[index].flooded == (old @histories)[index].flooded + [is_flooded]
  }

  claim every index, village in @exhibit.controller.river.villages {
    @peaks[index] == max((old @peaks)[index], @exhibit.water.levels[village.place])
  }

  tick_with_orders(edit @exhibit, edit @keeper, edit actions)
  for index, village in @exhibit.controller.river.villages {
    @histories[index].record(@exhibit.controller.is_lit(index), @exhibit.water.floods(village))
    @peaks[index] = max(@peaks[index], @exhibit.water.levels[village.place])
  }
}
