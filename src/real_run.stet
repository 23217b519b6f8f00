// The run that the report tells of: an exhibit and its keeper, with a record of each village. They
// only move on together, so no record misses a tick.
import ./exhibit { Exhibit, has_acted }
import ./flood_history { FloodHistory }
import ./forecast { after_tick }
import ./keeper { Keeper }
import ./river { River }
import ./script { Actions, Order }
import ./toll { Toll, have_counted }
import ./visit { tick_with_orders }

pub type RealRun {
  pub readonly exhibit: Exhibit,
  pub readonly keeper: Keeper,
  pub readonly histories: List<FloodHistory>,  // one for each village
  pub readonly tolls: List<Toll>,              // one for each village
}
  claim @histories.size == @tolls.size == @exhibit.controller.river.villages.size

  // A village's toll and its history agree on how long it was flooded.
  claim every index, history in @histories {
    @tolls[index].flooded_ticks == history.flooded.count(is_flooded => is_flooded)
  }

pub fn RealRun.new(river: River, orders: [Order]) -> RealRun {
  claim every history in result.histories { history.lit.is_empty() and history.flooded.is_empty() }
  claim every toll in result.tolls { toll == Toll {} }

  RealRun {
    exhibit: Exhibit(river),
    keeper: Keeper(orders),
    histories: List.filled(river.villages.size, FloodHistory()),
    tolls: List.filled(river.villages.size, Toll {}),
  }
}

pub fn RealRun.tick(edit self, edit actions: Actions) {
  claim tick_with_orders.calls.size == 1 and Exhibit.tick.calls.size == 1
  claim before tick_with_orders(_, _, given) { given == old actions }
  claim actions.rains == old actions.rains and actions.jammed == old actions.jammed
  claim is_permutation(actions.turns, old actions.turns + old @keeper.due)
  claim after_tick(old @exhibit.controller.river, old @exhibit.water, actions.jammed)
      is some(flowed)
    and has_acted(actions, flowed, @exhibit.water)

  // Each history is told of its own village's lamp, and of the real water there.
  claim @histories.size == old @histories.size
  claim every index, village in @exhibit.controller.river.villages {
    is_lit = @exhibit.controller.is_lit(index)
    is_flooded = @exhibit.water.levels[village.place] > village.bank
    @histories[index].lit == (old @histories)[index].lit + [is_lit]
      and @histories[index].flooded == (old @histories)[index].flooded + [is_flooded]
  }

  claim have_counted(@exhibit.controller.river, @exhibit.water, old @tolls, @tolls)

  tick_with_orders(edit @exhibit, edit @keeper, edit actions)
  for index, village in @exhibit.controller.river.villages {
    (level, is_flooded) = (@exhibit.water.levels[village.place], @exhibit.water.floods(village))
    @histories[index].record(@exhibit.controller.is_lit(index), is_flooded)
    @tolls[index].record(level, is_flooded)
  }
}
