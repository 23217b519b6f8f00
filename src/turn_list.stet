// The report's list of the turns that standing orders made, and of the orders that made none.
import ./river { River }
import ./script { Order, Turn }

pub type TurnList {
  lines: Text = "",
  acted: Set<Size> = Set(),  // the line numbers of the orders that have made a turn
  winners: List<Size>,       // for each channel, the line that won when an order last set it
}

pub fn TurnList.new(river: River) -> TurnList {
  TurnList { winners: List.filled(river.channels.size, Size(0)) }
}

// `ordered` has the turns that orders make in this tick, and `scripted` those of its `at` lines.
// Each is in the file's order, and the last line that sets a gate wins.
pub fn TurnList.record(edit self, river: River, tick: Size, ordered: [Turn], scripted: [Turn]) {
  if ordered.is_empty() { return }
  for turn in ordered { @winners[turn.channel] = turn.line_number }
  for turn in scripted {
    @winners[turn.channel] = max(@winners[turn.channel], turn.line_number)
  }

  for turn in ordered {
    @acted.add(turn.line_number)
    gate = river.gate(turn.channel).name
    @lines.add("tick {tick}: line {turn.line_number} set {gate} to {turn.handle}")
    winner = @winners[turn.channel]
    if winner != turn.line_number { @lines.add(", but line {winner} overruled it") }
    @lines.add("\n")
  }
}

pub fn TurnList.text(self, orders: [Order]) -> Text {
  idle = orders.map(order => order.turn.line_number).filter(number => not @acted.has(number))
  @lines + idle.map(number => "line {number} never acted\n").join("")
}
