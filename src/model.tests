// A slow, plain exhibit for the real one to be compared with, on generated rivers and scripts. It
// shares no code with it. Water travels as parcels with arrival times, every place lets its water
// out before any arrives, and each lamp gets a whole new forecast at each tick.

const place_count = 5
pub const run_ticks = 30

// Places 0 and 1 are trays, 2 is a pond, and 3 and 4 are villages. Past those is the sea.
const first_village = 3

type Place = Int where 0 <= it < place_count
type Tray = Int where 0 <= it <= 1
type Few = Int where 1 <= it <= 4
type Units = Int where 0 <= it <= 12
pub type Tick = Int where 1 <= it <= run_ticks

data Gate { speed: Few, first_opening: Units, has_gauge: Bool }
data Channel { source: Place, drop: Few, delay: Few, size: Few, sill_step: Few, gate: Gate? }

fn Channel.outfall(self) -> Int { min(@source + @drop, place_count) }
fn Channel.width(self) -> Int { 3 * @size }
fn Channel.sill(self) -> Int { 4 * (@sill_step / 3) }

type Word = lit | dark | above | below
pub data Order { word: Word, subject: Place, level: Units, ticks: Few, gate: Units, handle: Units }

pub type Event =
  | rain(tick: Tick, tray: Tray, amount: Units, ticks: Few)
  | turn(tick: Tick, gate: Units, handle: Units)
  | order(Order)
  | jam(tick: Tick, gate: Units, ticks: Tick)

pub data World {
  // These make sure that most rivers lead somewhere. Each one's source is its position.
  main_channels: [Channel; place_count],
  side_channels: List<Channel>,
  banks: [Units; 2],
  has_gauge: [Bool; place_count],
  horizon: Units,
  events: List<Event>,
}

fn World.channels(self) -> List<Channel> {
  List.filled_by(place_count, source => Channel { ..@main_channels[source], source })
    + @side_channels
}

// Returns the channel that a generated gate stands for.
fn World.gate(self, gate: Int) -> Int? {
  channels = @channels()
  gated = List.filled_by(channels.size, id => id).filter(id => channels[id].gate is not none)
  if gated.is_empty() { none } else { gated[gate % gated.size] }
}

// Returns the channel and the handle that a generated turn stands for.
fn World.turn(self, gate: Int, handle: Int) -> (Int, Int)? {
  chosen = try @gate(gate)
  (chosen, min(handle, @channels()[chosen].width()))
}

// Returns the place that a generated order watches, out of those that its word is allowed for.
fn World.subject(self, order: Order) -> Int? {
  allowed = List.filled_by(place_count, place => place).filter(place => {
    if order.word is :lit | :dark { place >= first_village } else { @has_gauge[place] }
  })

  if allowed.is_empty() { none } else { allowed[order.subject % allowed.size] }
}

pub fn World.add_every_gauge(edit self) {
  @has_gauge.fill(true)
  for edit channel in @main_channels { channel.add_gauge() }
  for edit channel in @side_channels { channel.add_gauge() }
}

fn Channel.add_gauge(edit self) {
  if edit @gate is some(gate) { gate.has_gauge = true }
}

pub fn World.river_text(self) -> Text {
  var text = "forecast {@horizon}\ntray P0\ntray P1\npond P2\n"
  for index, bank in @banks { text.add("village P{first_village + index} bank {bank}\n") }
  for place, has_gauge in @has_gauge {
    if has_gauge { text.add("gauge P{place}\n") }
  }

  for id, channel in @channels() {
    outfall = if channel.outfall() == place_count { "sea" } else { "P{channel.outfall()}" }
    text.add("channel P{channel.source} to {outfall} delay {channel.delay}")
    text.add(" width {channel.width()} sill {channel.sill()}")
    if channel.gate is some(gate) {
      text.add(" gate G{id} speed {gate.speed} open {min(gate.first_opening, channel.width())}")
      if gate.has_gauge { text.add("\ngauge G{id}") }
    }

    text.add("\n")
  }

  text
}

pub fn World.script_text(self) -> Text {
  @events.map(event => (@line(event) else "") + "\n").join("") + "run {run_ticks}\n"
}

// Returns none if the river has no gate or gauge for the event.
fn World.line(self, event: Event) -> Text? {
  match event {
    :rain(tick, tray, amount, ticks) => "at {tick} rain P{tray} {amount} for {ticks}"
    :turn(tick, gate, wanted) => {
      (id, handle) = try @turn(gate, wanted)
      "at {tick} gate G{id} {handle}"
    }
    :order(order) => {
      (id, handle) = try @turn(order.gate, order.handle)
      level = if order.word is :above | :below { " {order.level}" } else { "" }
      condition = "P{try @subject(order)} {order.word.name}{level}"
      "when {condition} for {order.ticks} gate G{id} {handle}"
    }
    :jam(tick, gate, ticks) => "at {tick} jam G{try @gate(gate)} for {ticks}"
  }
}

// Returns the channels whose gates some line jams in this tick.
fn World.jammed(self, now: Int) -> List<Int> {
  @events.filter_map(event => match event {
    :jam(tick, gate, ticks) if tick <= now < tick + ticks => @gate(gate)
    else => none
  })
}

data Parcel { arrival: Int, outfall: Int, amount: Int }

data State {
  tick: Int = 0,
  levels: [Int; place_count + 1] = [0; place_count + 1],  // The last is the sea's.
  parcels: List<Parcel> = [],
  openings: List<Int>,
  handles: List<Int>,
}

fn State.flow(edit self, channels: [Channel], jammed: [Int] = []) {
  @tick += 1
  for id, channel in channels {
    if jammed.has(id) { continue }
    for _ in 0..(channel.gate?.speed else 0) {
      @openings[id] += (@handles[id] - @openings[id]).sign()
    }
  }

  for source in 0..place_count {
    for sill in [4, 0] { @let_out(channels, source, sill) }
  }

  for parcel in @parcels {
    if parcel.arrival == @tick { @levels[parcel.outfall] += parcel.amount }
  }

  now = @tick
  @parcels.retain(parcel => parcel.arrival > now)
}

fn State.let_out(edit self, channels: [Channel], source: Int, sill: Int) {
  var branches = List<Int>()
  for id, channel in channels {
    if channel.source == source and channel.sill() == sill and @openings[id] > 0 {
      branches.push(id)
    }
  }

  room = branches.sum(id => @openings[id])
  leaving = (@levels[source] - sill).clamp(0, room)
  @levels[source] -= leaving
  left_over = leaving - branches.sum(id => leaving * @openings[id] / room)
  ranked = branches.sorted_by(id => {
    (-(leaving * @openings[id] % room), channels[id].outfall(), channels[id].delay)
  })

  for rank, id in ranked {
    amount = leaving * @openings[id] / room + Int(rank < left_over)
    arrival = @tick + channels[id].delay
    @parcels.push(Parcel { arrival, outfall: channels[id].outfall(), amount })
  }
}

fn State.is_water_coming(self, channels: [Channel], village: Int) -> Bool {
  for id, channel in channels {
    if @levels[channel.source] > channel.sill()
        and not @is_shut(id)
        and @has_route(channels, channel.outfall(), village) {
      return true
    }
  }

  @parcels.any(parcel => parcel.amount > 0 and @has_route(channels, parcel.outfall, village))
}

fn State.has_route(self, channels: [Channel], from: Int, to: Int) -> Bool {
  for id, channel in channels {
    if channel.source == from and not @is_shut(id) and @has_route(channels, channel.outfall(), to) {
      return true
    }
  }

  from == to
}

fn State.is_shut(self, id: Int) -> Bool { @openings[id] == 0 and @handles[id] == 0 }

// Pours what the script says for the state's tick, and returns how much rain fell.
fn World.pour(self, edit real: State) -> Int {
  var rainfall = 0
  for event in @events {
    if event is :rain(tick, tray, amount, ticks) and tick <= real.tick < tick + ticks {
      real.levels[tray] += amount
      rainfall += amount
    }
  }

  rainfall
}

data Setting { line_number: Int, gate: Int, handle: Int }

// Returns what the lines set in the tick that follows these frames, from the first line to the
// last.
fn World.settings(self, past: [Frame]) -> List<Setting> {
  var settings = List<Setting>()
  for index, event in @events {
    turn = match event {
      :turn(tick, gate, wanted) if tick == past.size + 1 => @turn(gate, wanted)
      :order(order) if @fires(order, past) => @turn(order.gate, order.handle)
      else => none
    }

    if turn is some((gate, handle)) {
      settings.push(Setting { line_number: index + 1, gate, handle })
    }
  }

  settings
}

// Looks back from the last frame, at the real levels, for a spell of just the order's length.
fn World.fires(self, order: Order, past: [Frame]) -> Bool {
  place = @subject(order) else return false
  held = past.map(frame => match order.word {
    :lit => frame.lamps[place - first_village]
    :dark => not frame.lamps[place - first_village]
    :above => frame.real.levels[place] > order.level
    :below => frame.real.levels[place] < order.level
  })

  (held.reversed().find(false) else held.size) == order.ticks
}

// Flows the estimate through the tick just past, with each gauged gate standing at the opening that
// its gauge shows.
fn World.reckon(self, real: State, edit estimate: State) {
  channels = @channels()
  var gauged = List<Int>()
  for id, channel in channels {
    if channel.gate is some(gate) and gate.has_gauge {
      estimate.openings[id] = real.openings[id]
      gauged.push(id)
    }
  }

  estimate.flow(channels, gauged)
}

fn World.read_gauges(self, real: State, edit estimate: State) {
  for place, has_gauge in @has_gauge {
    if has_gauge { estimate.levels[place] = real.levels[place] }
  }

  for id, channel in @channels() {
    if channel.gate is some(gate) and gate.has_gauge { estimate.handles[id] = real.handles[id] }
  }
}

fn World.is_lit(self, estimate: State, village: Int) -> Bool {
  channels = @channels()
  var future = copy estimate
  for _ in 0..=@horizon {
    if future.levels[first_village + village] > @banks[village] { return true }
    future.flow(channels)
  }

  false
}

// The table at the end of a tick.
data Frame { real: State, poured: Int, lamps: List<Bool>, settings: List<Setting> }

fn World.frames(self) -> List<Frame> {
  channels = @channels()
  openings = channels.map(channel => {
    min(channel.gate?.first_opening else channel.width(), channel.width())
  })

  var real = State { openings, handles: openings }, estimate = copy real
  var frames = List<Frame>(), poured = 0
  for tick in 1..=run_ticks {
    real.flow(channels, @jammed(tick))
    poured += @pour(edit real)
    settings = @settings(frames)
    for setting in settings { real.handles[setting.gate] = setting.handle }
    @reckon(real, edit estimate)
    @read_gauges(real, edit estimate)
    lamps = List.filled_by(@banks.size, village => @is_lit(estimate, village))
    frames.push(Frame { real, poured, lamps, settings })
  }

  frames
}

// Returns how much has been poured, and how much is stored, traveling and drained away.
fn Frame.totals(self) -> [Int; 4] {
  traveling = @real.parcels.sum(parcel => parcel.amount)
  [@poured, @real.levels[..place_count].sum(), traveling, @real.levels[place_count]]
}

// Returns the rows of numbers that the program should print.
pub fn World.expected_rows(self) -> List<Text> {
  channels = @channels()
  @frames().map(frame => {
    var row: List<Int> = [frame.real.tick]
    row.extend(frame.real.levels[..place_count])
    for id, channel in channels {
      if channel.gate is not none { row.push(frame.real.openings[id]) }
    }

    for is_lit in frame.lamps { row.push(Int(is_lit)) }
    row.extend(frame.totals())
    row.map(number => "{number}").join(",") + "\n"
  })
}

// Returns, for each tick, whether each village would be called saved if the run ended there with
// the village never flooded.
pub fn World.expected_safety(self) -> List<List<Bool>> {
  @frames().map(frame => List.filled_by(@banks.size, village => @is_safe(frame, village)))
}

fn World.is_safe(self, frame: Frame, village: Int) -> Bool {
  not frame.lamps[village] and not frame.real.is_water_coming(@channels(), first_village + village)
}

// What the report should say.
pub data Report {
  peaks: List<Text> = [],  // the note beside each place's row in the chart
  lamps: List<Text> = [],  // each village's row of marks
  ending: Text = "",       // all that follows the chart
}

pub fn World.expected_report(self) -> Report {
  frames = @frames()
  var report = Report {}
  for place in 0..place_count {
    bank = @banks.get(place - first_village).map(level => ", bank {level}") else ""
    report.peaks.push("{peak(frames, place)}{bank}")
  }

  for village, bank in @banks {
    place = first_village + village
    lit = frames.map(frame => frame.lamps[village])
    flooded = frames.map(frame => frame.real.levels[place] > bank)
    report.lamps.push(List.filled_by(run_ticks, at => mark(lit[at], flooded[at])).join(""))
    report.ending.add("P{place}  {story(lit, flooded).join("\n    ")}\n")
  }

  orders = @order_lines(frames)
  if not orders.is_empty() { report.ending.add("\n{orders.join("\n")}\n") }

  if @events.any(event => event.is_for_turning() and @line(event) is not none) {
    report.ending.add("\n{@outcome_lines(frames).join("\n")}\n")
  }

  [poured, stored, traveling, drained] = frames[run_ticks - 1].totals()
  report.ending.add("\nWater: {poured} poured in = {stored} stored + {traveling} traveling")
  report.ending.add(" + {drained} drained away\n")
  report
}

// Returns the report's lines for the orders' turns, and then for the orders that made none.
fn World.order_lines(self, frames: [Frame]) -> List<Text> {
  var lines = List<Text>()
  for frame in frames {
    for setting in frame.settings {
      if @events[setting.line_number - 1] is not :order(_) { continue }
      line = "line {setting.line_number} set G{setting.gate} to {setting.handle}"
      rivals = frame.settings.filter(other => {
        other.gate == setting.gate and other.line_number > setting.line_number
      })

      fate = rivals.last().map(winner => ", but line {winner.line_number} overruled it") else ""
      lines.push("tick {frame.real.tick}: {line}{fate}")
    }
  }

  for index, event in @events {
    has_acted = frames.any(frame => frame.settings.any(setting => setting.line_number == index + 1))
    if event is :order(_) and @line(event) is not none and not has_acted {
      lines.push("line {index + 1} never acted")
    }
  }

  lines
}

fn Event.is_for_turning(self) -> Bool { self is :turn(_, _, _) | :order(_) }

fn World.with_no_gate_turned(self) -> World {
  World { ..self, events: @events.filter(event => not event.is_for_turning()) }
}

// Returns the report's lines that compare these frames with a whole run of the rain and jams.
fn World.outcome_lines(self, frames: [Frame]) -> List<Text> {
  untouched = @with_no_gate_turned().frames()
  var lines = List<Text>()
  for village, bank in @banks {
    place = first_village + village
    wet = frames.count(frame => frame.real.levels[place] > bank)
    wet_untouched = untouched.count(frame => frame.real.levels[place] > bank)
    word = match ((wet - wet_untouched).sign(), wet, @is_safe(frames[run_ticks - 1], village)) {
      (0, _, _) => continue
      (1, _, _) => "harmed"
      (_, 0, false) => "saved so far"
      (_, 0, true) => "saved"
      else => "helped"
    }

    figures = "{wet.with_noun("tick", "ticks")}, against {wet_untouched}"
    (high, high_untouched) = (peak(frames, place), peak(untouched, place))
    if (wet - wet_untouched) * (high - high_untouched) < 0 {
      kind = if word == "helped" { "shorter but deeper" } else { "longer but shallower" }
      times = "flooded for {figures} with no gate turned"
      lines.push("P{place} had a {kind} flood: {times}; peak {high}, against {high_untouched}")
    } else {
      lines.push("P{place} was {word}: flooded for {figures} with no gate turned")
    }
  }

  if lines.is_empty() { ["The gates changed no village's time under water"] } else { lines }
}

fn peak(frames: [Frame], place: Int) -> Int {
  frames.map(frame => frame.real.levels[place]).max() else panic("a run has ticks")
}

fn mark(is_lit: Bool, is_flooded: Bool) -> Text {
  ["·", "*", "X", "!"][Int(is_lit) + 2 * Int(is_flooded)]
}

// Returns a village's lines in the report, by looking back and ahead from each tick.
pub fn story(lit: [Bool], flooded: [Bool]) -> List<Text> {
  warned = List.filled_by(run_ticks, at => lit[at] and not flooded[at])
  var lines = List<Text>()
  for at in 0..run_ticks {
    if spell_end(flooded, at) is some(end) {
      lines.push("flooded {spell_text(at + 1, end)}, with {notice_text(lit, flooded, at)}")
    } else if spell_end(warned, at) is some(end) and lit.get(end) != true {
      outcome = match (end == run_ticks, flooded[..at].has(true)) {
        (false, _) => "dry while it lasted"
        (true, false) => "dry so far"
        (true, true) => "not flooded again so far"
      }

      lines.push("warned {spell_text(at + 1, end)}, but {outcome}")
    }
  }

  if lines.is_empty() { ["stayed dry"] } else { lines }
}

// If a spell begins at this position, returns its last tick.
fn spell_end(is_on: [Bool], at: Int) -> Int? {
  if not is_on[at] or is_on.get(at - 1) == true { return none }
  at + (is_on[at..].find(false) else run_ticks - at)
}

fn spell_text(first: Int, last: Int) -> Text {
  if last == run_ticks { return "from tick {first} to the end" }
  if first == last { "at tick {first}" } else { "from tick {first} to {last}" }
}

// `onset` is the position of the flood's first tick.
fn notice_text(lit: [Bool], flooded: [Bool], onset: Int) -> Text {
  if not lit[onset] { return "no notice (its lamp was dark)" }
  var start = onset
  while start > 0 and lit[start - 1] and not flooded[start - 1] { start -= 1 }
  if start == onset { return "no notice (its lamp lit as the water came)" }
  lamp = if lit.get(start - 1) == true {
    "stayed lit after the last flood"
  } else {
    "lit at tick {start + 1}"
  }

  "{(onset - start).with_noun("tick", "ticks")} of notice (its lamp {lamp})"
}
