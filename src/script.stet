// Reads a visitor's script, and plays it one tick at a time. README.md gives the format.
//
// The events are private to this module, so no other code can see one before its tick.
part proofs/script

import ./river { ChannelId, PlaceId, Positive, River, find_gate, find_place }
import ./words { Mistake, Statement }

pub data Rain { tray: PlaceId, amount: u32 }
pub data Turn { line_number: Size, channel: ChannelId, handle: u32 }

// What visitors do in one tick.
pub data Actions {
  rains: List<Rain> = [],
  turns: List<Turn> = [],
  jammed: List<Bool> = [],  // by channel, as `Water.flow` takes it
}

// `village` is a position in `River.villages`, and `place` has a gauge.
pub type Condition =
  | lit(village: Size)
  | dark(village: Size)
  | above(place: PlaceId, level: u32)
  | below(place: PlaceId, level: u32)

// A standing order makes its turn once its condition has held for this many ticks running.
pub data Order { condition: Condition, ticks: Positive, turn: Turn }

type Change =
  | shower(rain: Rain, ticks: Positive)
  | turn(Turn)
  | jam(channel: ChannelId, ticks: Positive)

data Event { line_number: Size, tick: Positive, change: Change }
data Shower { rain: Rain, ticks_left: u32 }

pub type Script {
  pub readonly ticks: Positive,
  pub readonly orders: List<Order>,  // in the order that they were written
  events: List<Event>,               // by tick, and then in the order that they were written
}
  claim every later in 0..@events.size {
    every earlier in 0..later { @events[earlier].tick <= @events[later].tick }
  }

// The showers that are under way in a tick, each with the ticks that it has left.
spec fn showers_at(events: [Event], tick: Int) -> [Shower] {
  event = events.last() else return []
  earlier = showers_at(events[..events.size - 1], tick)
  :shower(rain, ticks) = event.change else return earlier
  end = event.tick + ticks
  if event.tick <= tick < end {
    earlier + [Shower { rain, ticks_left: u32(end - tick) }]
  } else {
    earlier
  }
}

spec fn turns_at(events: [Event], tick: Int) -> [Turn] {
  event = events.last() else return []
  earlier = turns_at(events[..events.size - 1], tick)
  if event.tick == tick and event.change is :turn(turn) { earlier + [turn] } else { earlier }
}

spec fn is_jammed_at(events: [Event], channel: Int, tick: Int) -> Bool {
  any event in events {
    event.change is :jam(gate, ticks)
      and gate == channel
      and event.tick <= tick < event.tick + ticks
  }
}

// Calls `on_tick` for each tick of the run, with what the `at` lines do in it. The first is tick 1.
// The orders' turns depend on the run, so `on_tick` adds those, by `tick_with_orders`.
pub fn Script.play<E>(self, on_tick: fn(Size, edit Actions) fails E) {
  var playhead = Playhead(self)
  for tick in 1..=Int(@ticks) {
    playhead.advance()
    on_tick(tick, edit playhead.actions)
  }
}

// Whether any line is for turning a gate, even one that never acts. A jam isn't a turn.
pub fn Script.has_gate_lines(self) -> Bool {
  not @orders.is_empty() or @events.any(event => event.change is :turn(_))
}

pub data LateLine { line_number: Size, tick: Positive }

// Returns the lines that `play` never reaches, in the order that they were written.
pub fn Script.late_lines(self) -> List<LateLine> {
  @events
    .filter(event => event.tick > @ticks)
    .map(event => LateLine { line_number: event.line_number, tick: event.tick })
    .sorted_by(line => line.line_number)
}

// How far a script has been played, and what visitors did in the latest tick.
type Playhead {
  script: read Script,
  tick: Size = 0,
  next: Size = 0,  // the first event that's still to come
  showers: List<Shower> = [],

  // By channel, the first tick after its gate's jams so far. It's empty until one begins.
  free_from: List<Size> = [],
  actions: Actions = Actions {},
}
  claim @next <= @script.events.size
  claim every index, event in @script.events { (index < @next) == (event.tick <= @tick) }
  claim @showers == showers_at(@script.events[..@next], @tick + 1)
  claim are_jam_ends(@free_from, @script.events[..@next])

fn Playhead.new(script: Script) -> Playhead { Playhead { script } }

inline fn Playhead.advance(edit self) {
  claim @tick == old @tick + 1 and identical(@script, old @script)

  // A tick gets just the rain and the turns that the script has for it.
  claim @actions.rains == showers_at(@script.events, @tick).map(shower => shower.rain)
  claim @actions.turns == turns_at(@script.events, @tick)

  // A gate is jammed in just the ticks that one of its lines covers.
  claim every channel: ChannelId {
    (@actions.jammed.get(channel) == true) == is_jammed_at(@script.events, channel, @tick)
  }

  @tick += 1
  @actions.rains.clear()
  @actions.turns.clear()
  @actions.jammed.clear()
  events = @script.events
  proof no_turns_left(events[..@next], @tick)
  while events.get(@next) is some(event) and event.tick == @tick {
    invariant @next <= events.size
    invariant every index, other in events {
      if index < @next { other.tick <= @tick } else { other.tick >= @tick }
    }

    invariant @showers == showers_at(events[..@next], @tick)
    invariant @actions.turns == turns_at(events[..@next], @tick)
    invariant are_jam_ends(@free_from, events[..@next])

    match event.change {
      :shower(rain, ticks) => @showers.push(Shower { rain, ticks_left: ticks })
      :turn(turn) => @actions.turns.push(turn)
      :jam(channel, ticks) => {
        @free_from.grow_to(channel + 1, 0)
        @free_from[channel] = max(@free_from[channel], @tick + ticks)
      }
    }

    @next += 1
  }

  proof future_is_ignored(events, @next, @tick)
  proof one_tick_on(events[..@next], @tick)
  spec falling = @showers
  for index, edit shower in @showers {
    @actions.rains.push(shower.rain)
    shower.ticks_left -= 1
  }

  prove @showers == falling.map(shower => shortened(shower))
  @showers.retain(shower => shower.ticks_left > 0)
  for free_from in @free_from { @actions.jammed.push(@tick < free_from) }
  prove every channel: ChannelId {
    (@actions.jammed.get(channel) == true) == is_jammed_at(events[..@next], channel, @tick)
  } by {
    latest_end_decides(events[..@next], channel, @tick)
  }
}

pub fn parse(text: Str, river: River) -> Script {
  var ticks: Positive? = none, orders = List<Order>(), events = List<Event>()
  var statements = words.statements(text)
  for edit statement in statements {
    if statement.accept("run") {
      if ticks is not none { fail statement.mistake("there's already a 'run' line") }
      ticks = statement.number(least: 1)
    } else if statement.accept("at") {
      tick = statement.number(least: 1)
      change = parse_change(edit statement, river)
      events.push(Event { line_number: statement.line_number, tick, change })
    } else if statement.accept("when") {
      orders.push(parse_order(edit statement, river))
    } else {
      fail statement.expected("run, at or when")
    }

    statement.end()
  }

  missing = Mistake { line_number: none, message: "the script needs a line such as 'run 60'" }
  script = Script {
    ticks: ticks else fail missing,
    orders,
    events: events.sorted_by(event => event.tick),
  }

  if script.most_water(river) > Int.max_value() {
    fail Mistake { line_number: none, message: "this run could have too much water to count" }
  }

  script
}

// Returns a limit on the water that the table or the controller will ever count. Besides the rain,
// a gauge can add to the controller's estimate whatever it misjudged at either end of a channel.
fn Script.most_water(self, river: River) -> i128 {
  var total = i128(0)
  for channel in river.channels { total += 2 * i128(channel.width) * @ticks }
  for event in @events {
    if event.change is :shower(rain, ticks) and event.tick <= @ticks {
      total += i128(rain.amount) * min(ticks, @ticks - event.tick + 1)
    }
  }

  total
}

fn parse_change(edit statement: Statement, river: River) -> Change {
  if statement.accept("rain") { return parse_shower(edit statement, river) }
  if statement.accept("gate") { return :turn(parse_turn(edit statement, river)) }
  if statement.accept("jam") {
    return :jam(parse_gate(edit statement, river), parse_ticks(edit statement))
  }

  fail statement.expected("rain, gate or jam")
}

fn parse_shower(edit statement: Statement, river: River) -> Change {
  name = statement.name()
  if find_place(river.places, name) is some(tray) and river.places[tray].kind is :tray {
    rain = Rain { tray, amount: statement.number() }
    return :shower(rain, parse_ticks(edit statement))
  }

  fail statement.mistake("no tray is named '{name}'")
}

fn parse_ticks(edit statement: Statement) -> Positive {
  if statement.accept("for") { statement.number(least: 1) } else { 1 }
}

fn parse_gate(edit statement: Statement, river: River) -> ChannelId {
  name = statement.name()
  find_gate(river.channels, name) else fail statement.mistake("no gate is named '{name}'")
}

fn parse_turn(edit statement: Statement, river: River) -> Turn {
  channel = parse_gate(edit statement, river)
  handle = statement.number(most: river.channels[channel].width)
  Turn { line_number: statement.line_number, channel, handle }
}

fn parse_order(edit statement: Statement, river: River) -> Order {
  condition = parse_condition(edit statement, river)
  ticks = parse_ticks(edit statement)
  statement.keyword("gate")
  Order { condition, ticks, turn: parse_turn(edit statement, river) }
}

fn parse_condition(edit statement: Statement, river: River) -> Condition {
  name = statement.name()
  if statement.accept("lit") { return :lit(village_named(name, statement, river)) }
  if statement.accept("dark") { return :dark(village_named(name, statement, river)) }
  if statement.accept("above") {
    return :above(gauged_place_named(name, statement, river), statement.number())
  }

  if statement.accept("below") {
    return :below(gauged_place_named(name, statement, river), statement.number())
  }

  fail statement.expected("lit, dark, above or below")
}

fn village_named(name: Str, statement: Statement, river: River) -> Size {
  river.villages.find_where(village => river.places[village.place].name == name)
    else fail statement.mistake("no village is named '{name}'")
}

fn gauged_place_named(name: Str, statement: Statement, river: River) -> PlaceId {
  if find_place(river.places, name) is some(place) and river.gauges.has(:level(place)) {
    return place
  }

  fail statement.mistake("no place with a gauge is named '{name}'")
}
