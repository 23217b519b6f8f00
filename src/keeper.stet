// The gatekeeper, who carries out a script's standing orders. It's shown only the controller, and
// never the real water, so it knows no more than the gauges have shown.
import ./controller { Controller }
import ./script { Condition, Order, Turn }

pub type Keeper {
  orders: [Order],
  streaks: List<Size>,                // how long each order's condition has held, unbroken
  pub readonly due: List<Turn> = [],  // the turns of the orders that have just fired
}

pub fn Keeper.new(orders: [Order]) -> Keeper {
  Keeper { orders, streaks: List.filled(orders.size, Size(0)) }
}

// Judges the conditions at the end of a tick, to find the turns that are due in the next.
pub inline fn Keeper.watch(edit self, controller: Controller) {
  @due.clear()
  for index, order in @orders {
    edit streak = @streaks[index]
    streak = if holds(order.condition, controller) { streak + 1 } else { 0 }
    if streak == order.ticks { @due.push(order.turn) }
  }
}

// Adds the turns that are due to a tick's others, each where its line stands in the file.
pub fn Keeper.add_turns(self, edit turns: List<Turn>) {
  if @due.is_empty() { return }
  turns.extend(@due)
  turns.sort_by(turn => turn.line_number)
}

// Where there's a gauge, the controller's estimate is the real level.
fn holds(condition: Condition, controller: Controller) -> Bool {
  match condition {
    :lit(village) => controller.is_lit(village)
    :dark(village) => not controller.is_lit(village)
    :above(place, level) => controller.estimate.levels[place] > level
    :below(place, level) => controller.estimate.levels[place] < level
  }
}
