// Reads a visitor's script, and plays it one tick at a time. README.md gives the format.
//
// The events are private to this module, so no other code can see one before its tick.
import ./river { ChannelId, PlaceId, Positive, River, find_gate, find_place }
import ./words { Mistake, Statement }

pub data Rain { tray: PlaceId, amount: u32 }
pub data Turn { channel: ChannelId, handle: u32 }

// What visitors do in one tick.
pub data Actions { rains: List<Rain> = [], turns: List<Turn> = [] }

data Shower { rain: Rain, ticks_left: u32 }
type Change = shower(Shower) | turn(Turn)
data Event { tick: Positive, change: Change }

pub type Script {
  pub readonly ticks: Positive,
  events: List<Event>,  // by tick, and then in the order that they were written
}

// Calls `on_tick` for each tick of the run. The first is tick 1.
pub fn Script.play<E>(self, on_tick: fn(Size, Actions) fails E) {
  var actions = Actions {}, showers = List<Shower>(), next = 0
  for tick in 1..=Int(@ticks) {
    actions.rains.clear()
    actions.turns.clear()
    while @events.get(next) is some(event) and event.tick == tick {
      match event.change {
        :shower(shower) => showers.push(shower)
        :turn(turn) => actions.turns.push(turn)
      }

      next += 1
    }

    for edit shower in showers {
      actions.rains.push(shower.rain)
      shower.ticks_left -= 1
    }

    showers.retain(shower => shower.ticks_left > 0)
    on_tick(tick, actions)
  }
}

pub fn parse(text: Str, river: River) -> Script {
  var ticks: Positive? = none, events = List<Event>(), statements = words.statements(text)
  for edit statement in statements {
    if statement.accept("run") {
      if ticks is not none { fail statement.mistake("there's already a 'run' line") }
      ticks = statement.number(least: 1)
    } else if statement.accept("at") {
      tick = statement.number(least: 1)
      events.push(Event { tick, change: parse_change(edit statement, river) })
    } else {
      fail statement.expected("run or at")
    }

    statement.end()
  }

  missing = Mistake { line_number: none, message: "the script needs a line such as 'run 60'" }
  script = Script { ticks: ticks else fail missing, events: events.sorted_by(event => event.tick) }
  if script.most_water(river) > Int.max_value() {
    fail Mistake { line_number: none, message: "this run could have too much water to count" }
  }

  script
}

// Returns a limit on the water that the table or the controller will ever count. Besides the rain,
// a gauge can add to the controller's estimate whatever it misjudged at either end of a channel.
fn Script.most_water(self, river: River) -> i128 {
  var total = i128(0)
  for channel in river.channels { total += 2 * i128(channel.width) * @ticks }
  for event in @events {
    if event.change is :shower(shower) and event.tick <= @ticks {
      total += i128(shower.rain.amount) * min(shower.ticks_left, @ticks - event.tick + 1)
    }
  }

  total
}

fn parse_change(edit statement: Statement, river: River) -> Change {
  if statement.accept("rain") { return :shower(parse_shower(edit statement, river)) }
  if statement.accept("gate") { return :turn(parse_turn(edit statement, river)) }
  fail statement.expected("rain or gate")
}

fn parse_shower(edit statement: Statement, river: River) -> Shower {
  name = statement.name()
  if find_place(river.places, name) is some(tray) and river.places[tray].kind is :tray {
    rain = Rain { tray, amount: statement.number() }
    ticks = if statement.accept("for") { statement.number(least: 1) } else { 1 }
    return Shower { rain, ticks_left: ticks }
  }

  fail statement.mistake("no tray is named '{name}'")
}

fn parse_turn(edit statement: Statement, river: River) -> Turn {
  name = statement.name()
  channel = find_gate(river.channels, name) else fail statement.mistake("no gate is named '{name}'")
  Turn { channel, handle: statement.number(most: river.channels[channel].width) }
}
