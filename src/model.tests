// A slow, plain exhibit for the real one to be compared with, on generated rivers and scripts. It
// shares no code with it. Water travels as parcels with arrival times, every place lets its water
// out before any arrives, and each lamp gets a whole new forecast at each tick.

const place_count = 5
const run_ticks = 30

// Places 0 and 1 are trays, 2 is a pond, and 3 and 4 are villages. Past those is the sea.
const first_village = 3

type Place = Int where 0 <= it < place_count
type Tray = Int where 0 <= it <= 1
type Few = Int where 1 <= it <= 4
type Units = Int where 0 <= it <= 12
pub type Tick = Int where 1 <= it <= run_ticks

data Gate { speed: Few, first_opening: Units, has_gauge: Bool }
data Channel { source: Place, drop: Few, delay: Few, size: Few, sill_step: Few, gate: Gate? }

fn Channel.outfall(self) -> Int { min(@source + @drop, place_count) }
fn Channel.width(self) -> Int { 3 * @size }
fn Channel.sill(self) -> Int { 4 * (@sill_step / 3) }

pub type Event =
  | rain(tick: Tick, tray: Tray, amount: Units, ticks: Few)
  | turn(tick: Tick, gate: Units, handle: Units)

pub data World {
  // These make sure that most rivers lead somewhere. Each one's source is its position.
  main_channels: [Channel; place_count],
  side_channels: List<Channel>,
  banks: [Units; 2],
  has_gauge: [Bool; place_count],
  horizon: Units,
  events: List<Event>,
}

fn World.channels(self) -> List<Channel> {
  List.filled_by(place_count, source => Channel { ..@main_channels[source], source })
    + @side_channels
}

// Returns the channel and the handle that a generated turn stands for.
fn World.turn(self, gate: Int, handle: Int) -> (Int, Int)? {
  channels = @channels()
  gated = List.filled_by(channels.size, id => id).filter(id => channels[id].gate is not none)
  if gated.is_empty() { return none }
  chosen = gated[gate % gated.size]
  (chosen, min(handle, channels[chosen].width()))
}

pub fn World.add_every_gauge(edit self) {
  @has_gauge.fill(true)
  for edit channel in @main_channels { channel.add_gauge() }
  for edit channel in @side_channels { channel.add_gauge() }
}

fn Channel.add_gauge(edit self) {
  if edit @gate is some(gate) { gate.has_gauge = true }
}

pub fn World.river_text(self) -> Text {
  var text = "forecast {@horizon}\ntray P0\ntray P1\npond P2\n"
  for index, bank in @banks { text.add("village P{first_village + index} bank {bank}\n") }
  for place, has_gauge in @has_gauge {
    if has_gauge { text.add("gauge P{place}\n") }
  }

  for id, channel in @channels() {
    outfall = if channel.outfall() == place_count { "sea" } else { "P{channel.outfall()}" }
    text.add("channel P{channel.source} to {outfall} delay {channel.delay}")
    text.add(" width {channel.width()} sill {channel.sill()}")
    if channel.gate is some(gate) {
      text.add(" gate G{id} speed {gate.speed} open {min(gate.first_opening, channel.width())}")
      if gate.has_gauge { text.add("\ngauge G{id}") }
    }

    text.add("\n")
  }

  text
}

pub fn World.script_text(self) -> Text {
  var text = "run {run_ticks}\n"
  for event in @events {
    match event {
      :rain(tick, tray, amount, ticks) => text.add("at {tick} rain P{tray} {amount} for {ticks}\n")
      :turn(tick, gate, wanted) => if @turn(gate, wanted) is some((id, handle)) {
        text.add("at {tick} gate G{id} {handle}\n")
      }
    }
  }

  text
}

data Parcel { arrival: Int, outfall: Int, amount: Int }

data State {
  tick: Int = 0,
  levels: [Int; place_count + 1] = [0; place_count + 1],  // The last is the sea's.
  parcels: List<Parcel> = [],
  openings: List<Int>,
  handles: List<Int>,
}

fn State.flow(edit self, channels: [Channel]) {
  @tick += 1
  for id, channel in channels {
    for _ in 0..(channel.gate?.speed else 0) {
      @openings[id] += (@handles[id] - @openings[id]).sign()
    }
  }

  for source in 0..place_count {
    for sill in [4, 0] { @let_out(channels, source, sill) }
  }

  for parcel in @parcels {
    if parcel.arrival == @tick { @levels[parcel.outfall] += parcel.amount }
  }

  now = @tick
  @parcels.retain(parcel => parcel.arrival > now)
}

fn State.let_out(edit self, channels: [Channel], source: Int, sill: Int) {
  var branches = List<Int>()
  for id, channel in channels {
    if channel.source == source and channel.sill() == sill and @openings[id] > 0 {
      branches.push(id)
    }
  }

  var room = branches.sum(id => @openings[id])
  var leaving = (@levels[source] - sill).clamp(0, room)
  @levels[source] -= leaving
  for id in branches {
    amount = (leaving * @openings[id]).ceil_div(room)
    arrival = @tick + channels[id].delay
    @parcels.push(Parcel { arrival, outfall: channels[id].outfall(), amount })
    leaving -= amount
    room -= @openings[id]
  }
}

// Does what the script says for the state's tick, and returns how much rain fell.
fn World.act(self, edit real: State) -> Int {
  var rainfall = 0
  for event in @events {
    match event {
      :rain(tick, tray, amount, ticks) => if tick <= real.tick < tick + ticks {
        real.levels[tray] += amount
        rainfall += amount
      }
      :turn(tick, gate, wanted) => if tick == real.tick and @turn(gate, wanted) is some(turn) {
        real.handles[turn.0] = turn.1
      }
    }
  }

  rainfall
}

fn World.read_gauges(self, real: State, edit estimate: State) {
  for place, has_gauge in @has_gauge {
    if has_gauge { estimate.levels[place] = real.levels[place] }
  }

  for id, channel in @channels() {
    if channel.gate is some(gate) and gate.has_gauge {
      estimate.openings[id] = real.openings[id]
      estimate.handles[id] = real.handles[id]
    }
  }
}

fn World.is_lit(self, estimate: State, village: Int) -> Bool {
  channels = @channels()
  var future = copy estimate
  for _ in 0..=@horizon {
    if future.levels[first_village + village] > @banks[village] { return true }
    future.flow(channels)
  }

  false
}

// Returns the rows of numbers that the program should print.
pub fn World.expected_rows(self) -> List<Text> {
  channels = @channels()
  openings = channels.map(channel => {
    min(channel.gate?.first_opening else channel.width(), channel.width())
  })

  var real = State { openings, handles: openings }, estimate = copy real
  var rows = List<Text>(), poured = 0
  for tick in 1..=run_ticks {
    real.flow(channels)
    poured += @act(edit real)
    estimate.flow(channels)
    @read_gauges(real, edit estimate)

    var row: List<Int> = [tick]
    row.extend(real.levels[..place_count])
    for id, channel in channels {
      if channel.gate is not none { row.push(real.openings[id]) }
    }

    for village in 0..@banks.size { row.push(Int(@is_lit(estimate, village))) }
    traveling = real.parcels.sum(parcel => parcel.amount)
    row.extend([poured, real.levels[..place_count].sum(), traveling, real.levels[place_count]])
    rows.push(row.map(number => "{number}").join(",") + "\n")
  }

  rows
}
