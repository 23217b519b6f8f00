// Reads the staff's description of the river. README.md gives the format.
import ./river { Channel, Gate, Gauge, Outfall, Place, PlaceId, River, find_gate, find_place }
import ./words { Mistake, Statement }

const sea_name = "sea"

type Draft {
  places: List<Place> = [],
  channels: List<Channel> = [],
  gauges: List<Gauge> = [],
  horizon: u32? = none,
}

pub fn parse(text: Str) -> River {
  var draft = Draft {}, statements = words.statements(text)
  for edit statement in statements {
    draft.read(edit statement)
    statement.end()
  }

  if draft.places.is_empty() {
    fail Mistake { line_number: none, message: "the river needs a tray, a pond or a village" }
  }

  missing = Mistake { line_number: none, message: "the river needs a line such as 'forecast 20'" }
  horizon = draft.horizon else fail missing
  River(draft.places, draft.channels, draft.gauges, horizon)
}

fn Draft.read(edit self, edit statement: Statement) {
  if statement.accept("tray") {
    @places.push(Place { name: @new_name(edit statement), kind: :tray })
  } else if statement.accept("pond") {
    @places.push(Place { name: @new_name(edit statement), kind: :pond })
  } else if statement.accept("village") {
    name = @new_name(edit statement)
    statement.keyword("bank")
    @places.push(Place { name, kind: :village(statement.number()) })
  } else if statement.accept("channel") {
    @channels.push(@channel(edit statement))
  } else if statement.accept("gauge") {
    gauge = @gauge(edit statement)
    if @gauges.has(gauge) { fail statement.mistake("there's already a gauge there") }
    @gauges.push(gauge)
  } else if statement.accept("forecast") {
    if @horizon is not none { fail statement.mistake("there's already a 'forecast' line") }
    @horizon = statement.number()
  } else {
    fail statement.expected("tray, pond, village, channel, gauge or forecast")
  }
}

fn Draft.channel(self, edit statement: Statement) -> Channel {
  source = @place(edit statement)
  statement.keyword("to")
  outfall: Outfall = if statement.accept(sea_name) { :sea } else { :place(@place(edit statement)) }
  statement.keyword("delay")
  delay = statement.number(least: 1)
  statement.keyword("width")
  width = statement.number(least: 1)

  var channel = Channel { source, outfall, delay, width }
  if statement.accept("sill") { channel.sill = statement.number() }
  if statement.accept("gate") { channel.gate = @gate(edit statement, width) }
  if not channel.runs_downstream() {
    fail statement.mistake("water runs downhill, so a channel must lead to a place listed later")
  }

  channel
}

fn Draft.gate(self, edit statement: Statement, width: u32) -> Gate {
  var gate = Gate { name: @new_name(edit statement) }
  if statement.accept("speed") { gate.speed = statement.number(least: 1) }
  if statement.accept("open") { gate.first_opening = statement.number(most: width) }
  gate
}

fn Draft.gauge(self, edit statement: Statement) -> Gauge {
  name = statement.name()
  if find_place(@places, name) is some(place) { return :level(place) }
  if find_gate(@channels, name) is some(channel) { return :gate(channel) }
  fail statement.mistake("no place or gate above is named '{name}'")
}

fn Draft.place(self, edit statement: Statement) -> PlaceId {
  name = statement.name()
  find_place(@places, name) else fail statement.mistake("no place above is named '{name}'")
}

fn Draft.new_name(self, edit statement: Statement) -> Text {
  name = statement.name()
  if name.chars.any(char => char.is_unsafe_to_print()) {
    fail statement.mistake("a name can't have control characters")
  }

  is_taken = find_place(@places, name) is not none or find_gate(@channels, name) is not none
  if is_taken or name == sea_name { fail statement.mistake("the name '{name}' is taken") }
  name
}
