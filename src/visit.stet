// One whole tick of a visit. The report and the CSV both run it, and nothing else works the keeper.
import ./exhibit { Exhibit, handle_after, has_acted }
import ./forecast { after_tick }
import ./keeper { Keeper, are_by_line, is_met }
import ./script { Actions, Turn }

// `actions` has what the `at` lines do in this tick. The turns of the orders are added to it.
pub fn tick_with_orders(edit exhibit: Exhibit, edit keeper: Keeper, edit actions: Actions) {
  // The exhibit ticks once, with the script's rain and jams, and the turns of both kinds of line.
  claim Exhibit.tick.calls.size == 1
  claim before Exhibit.tick(_, given) {
    given.rains == old actions.rains
      and given.jammed == old actions.jammed
      and is_permutation(given.turns, old actions.turns + old keeper.due)
  }

  // The real water gets just those, and the caller is shown them.
  claim actions.rains == old actions.rains and actions.jammed == old actions.jammed
  claim is_permutation(actions.turns, old actions.turns + old keeper.due)
  claim after_tick(old exhibit.controller.river, old exhibit.water, actions.jammed) is some(flowed)
    and has_acted(actions, flowed, exhibit.water)

  // Though the keeper can't see the real water, an order on a gauge goes by the real level.
  claim every index, order in keeper.orders {
    can_see = match order.condition {
      :lit(_) | :dark(_) => true
      :above(place, _) | :below(place, _) => exhibit.controller.river.gauges.has(:level(place))
    }

    if can_see {
      keeper.streaks[index].history.last()
        == is_met(order.condition, exhibit.controller, exhibit.water)
    }
  }

  // Of all the lines that set a gate, whether `at` or `when`, the last in the file wins.
  spec turns = old actions.turns + old keeper.due
  claim if are_by_line(old actions.turns) {
    every turn in turns {
      if is_last(turn, turns) and exhibit.water.inlets().get(turn.channel) is some(inlet) {
        inlet.handle == turn.handle
      }
    }
  }

  // Each order is judged once, by the controller alone.
  claim keeper.orders == old keeper.orders and every index, order in keeper.orders {
    keeper.streaks[index].history
      == (old keeper.streaks)[index].history
        + [is_met(order.condition, exhibit.controller, exhibit.controller.estimate)]
  }

  keeper.add_turns(edit actions.turns)
  prove every turn in turns {
    if are_by_line(actions.turns) and is_last(turn, turns) {
      every handle: u32 {
        handle_after(actions.turns, turn.channel, handle) == turn.handle
      }
    }
  } by {
    last_line_wins(actions.turns, turn)
  }

  exhibit.tick(actions)
  keeper.watch(exhibit.controller)
}

spec fn is_last(turn: Turn, turns: [Turn]) -> Bool {
  every other in turns {
    other == turn or other.channel != turn.channel or other.line_number < turn.line_number
  }
}

proof fn last_line_wins(turns: [Turn], turn: Turn) {
  claim if are_by_line(turns) and turns.has(turn) and is_last(turn, turns) {
    every handle: u32 { handle_after(turns, turn.channel, handle) == turn.handle }
  }

  if not turns.is_empty() { last_line_wins(turns[..turns.size - 1], turn) }
}
