// The gatekeeper, who carries out a script's standing orders. It's shown only the controller, and
// never the real water, so it knows no more than the gauges have shown.
import ./controller { Controller }
import ./forecast { floods_after }
import ./river { River }
import ./script { Condition, Order, Turn }
import ./water { Water }

// For how many ticks running a condition has held.
pub type Streak {
  ticks: Size = 0,

  // Whether the condition was true, with an item for each tick so far.
  pub readonly history: ProofOnly<List<Bool>> = proof_only([]),
}
  claim has_just_held(@history, @ticks)

// Whether a condition has held for the last `ticks` ticks, and didn't hold in the one before them.
spec fn has_just_held(history: [Bool], ticks: Int) -> Bool {
  start = history.size - ticks
  0 <= start <= history.size
    and every index in start..history.size { history[index] }
    and (start == 0 or not history[start - 1])
}

fn Streak.record(edit self, is_true: Bool) {
  claim @history == old @history + [is_true]

  @history = proof_only(@history + [is_true])
  @ticks = if is_true { @ticks + 1 } else { 0 }
}

pub type Keeper {
  pub readonly orders: [Order],
  pub readonly streaks: List<Streak>,  // one for each order
  pub readonly due: List<Turn> = [],   // the turns of the orders that have just fired
}
  claim @streaks.size == @orders.size
  claim if @orders.is_empty() { @due.is_empty() }

pub fn Keeper.new(orders: [Order]) -> Keeper {
  claim result.orders == orders and result.due.is_empty()
  claim every streak in result.streaks { streak.history.is_empty() }

  Keeper { orders, streaks: List.filled(orders.size, Streak {}) }
}

// Judges the conditions at the end of a tick, to find the turns that are due in the next.
pub inline fn Keeper.watch(edit self, controller: Controller) {
  claim @orders == old @orders
  claim every index, order in @orders {
    @streaks[index].history
      == (old @streaks)[index].history + [is_met(order.condition, controller, controller.estimate)]
  }

  // An order fires when its condition has held for just its number of ticks, and at no other time.
  claim @due == fired(@orders, @streaks)

  for index, order in @orders { @streaks[index].record(holds(order.condition, controller)) }

  @due.clear()
  for index, order in @orders {
    invariant @due == fired(@orders[..index], @streaks)

    if @streaks[index].ticks == order.ticks { @due.push(order.turn) }
  }
}

spec fn fired(orders: [Order], streaks: [Streak]) -> [Turn] {
  order = orders.last() else return []
  earlier = fired(orders[..orders.size - 1], streaks)
  streak = streaks.get(orders.size - 1) else return earlier
  if has_just_held(streak.history, order.ticks) { earlier + [order.turn] } else { earlier }
}

pub proof fn same_turns(orders: [Order], a: [Streak], b: [Streak]) {
  require a.size == b.size, every index, streak in a { streak.history == b[index].history }
  claim fired(orders, a) == fired(orders, b)

  if not orders.is_empty() { same_turns(orders[..orders.size - 1], a, b) }
}

// Adds the turns that are due to a tick's others, each where its line stands in the file.
pub fn Keeper.add_turns(self, edit turns: List<Turn>) {
  claim is_permutation(turns, old turns + @due)
  claim if are_by_line(old turns) { are_by_line(turns) }

  if @due.is_empty() { return }
  turns.extend(@due)
  turns.sort_by(turn => turn.line_number)
}

pub spec fn are_by_line(turns: [Turn]) -> Bool {
  every later in 0..turns.size {
    every earlier in 0..later { turns[earlier].line_number <= turns[later].line_number }
  }
}

// Whether a condition is true of the controller's lamps and this water's levels.
pub spec fn is_met(condition: Condition, controller: Controller, water: Water) -> Bool {
  match condition {
    :lit(village) => is_lamp_lit(controller.river, controller.estimate, village)
    :dark(village) => not is_lamp_lit(controller.river, controller.estimate, village)
    :above(place, limit) => water.levels.get(place) is some(level) and level > limit
    :below(place, limit) => water.levels.get(place) is some(level) and level < limit
  }
}

// This is just when `Controller.is_lit` is proved to be true.
spec fn is_lamp_lit(river: River, estimate: Water, index: Int) -> Bool {
  river.villages.get(index) is some(village)
    and any ticks in 0..=Int(river.horizon) { floods_after(river, estimate, village, ticks) }
}

// Where there's a gauge, the controller's estimate is the real level.
fn holds(condition: Condition, controller: Controller) -> Bool {
  match condition {
    :lit(village) => controller.is_lit(village)
    :dark(village) => not controller.is_lit(village)
    :above(place, level) => controller.estimate.levels[place] > level
    :below(place, level) => controller.estimate.levels[place] < level
  }
}
