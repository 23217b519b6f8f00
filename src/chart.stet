// A picture of a whole run. Time goes from left to right and the river from top to bottom, so a
// flood shows as a wave that slants down the page.
import unicode
import ./exhibit { Exhibit }
import ./river { Gauge, River }
import ./script { Actions }

const max_columns = 60
const columns_per_label = 10
const bars = [" ", "▁", "▂", "▃", "▄", "▅", "▆", "▇", "█"]
const full_bar = 8

// A column that covers several ticks shows whichever of these comes latest in the table.
table Status    | mark: Str {
  calm          | "·"
  warned        | "*"
  flooded       | "!"
  flooded_unlit | "X"
}

table status(is_lit: Bool, is_flooded: Bool) -> Status {
  false | false => :calm
  true  | false => :warned
  true  | true  => :flooded
  false | true  => :flooded_unlit
}

// A number for each column: the total of its rain, or the highest of anything else.
type Strip = List<Int>

pub type Chart {
  ticks: Size,
  ticks_per_column: Size,
  rains: List<Strip>,     // one for each place
  levels: List<Strip>,    // one for each place
  openings: List<Strip>,  // one for each gate
  statuses: List<Strip>,  // one for each village
}

pub fn Chart.new(river: River, ticks: Size) -> Chart {
  ticks_per_column = ticks.ceil_div(max_columns)
  blank = List.filled(ticks.ceil_div(ticks_per_column), 0)
  Chart {
    ticks,
    ticks_per_column,
    rains: List.filled(river.places.size, blank),
    levels: List.filled(river.places.size, blank),
    openings: List.filled(river.gated.size, blank),
    statuses: List.filled(river.villages.size, blank),
  }
}

pub fn Chart.record(edit self, river: River, tick: Size, actions: Actions, exhibit: Exhibit) {
  column = (tick - 1) / @ticks_per_column
  water = exhibit.water
  for rain in actions.rains { @rains[rain.tray][column] += rain.amount }
  for place, level in water.levels { raise(edit @levels[place][column], level) }
  for index, id in river.gated {
    raise(edit @openings[index][column], water.inlet(id).opening)
  }

  for index, village in river.villages {
    now = status(exhibit.controller.is_lit(index), water.floods(village))
    raise(edit @statuses[index][column], Int(now))
  }
}

fn raise(edit highest: Int, value: Int) { highest = max(highest, value) }

pub fn Chart.text(self, river: River) -> Text {
  // Each place has a block of rows: its rain, its level, its lamp and the gates that lead from it.
  var blocks = List.filled_by(river.places.size, place => @place_rows(river, place))
  for index, village in river.villages {
    marks = @statuses[index].map(position => Status.all[position].mark).join("")
    blocks[village.place].push(["  lamp", marks])
  }

  for index, id in river.gated {
    channel = river.channels[id]
    strip = @openings[index]
    label = "  gate {river.gate(id).name}{gauge_mark(river, :gate(id))}"
    note = "opened {peak(strip)} of {channel.width}"
    blocks[channel.source].push([label, draw(strip, channel.width), note])
  }

  var rows: List<List<Text>> = [["tick", @ruler()]]
  for block in take blocks { rows.append(block) }
  unicode.format_table(rows, []) + "\n" + @legend()
}

fn Chart.place_rows(self, river: River, place: Size) -> List<List<Text>> {
  name = river.places[place].name
  label = "{name}{gauge_mark(river, :level(place))}"
  levels = @levels[place]
  highest = peak(levels)
  match river.places[place].kind {
    :tray => [
      ["rain on {name}", draw(@rains[place], peak(@rains[place])), "{@rains[place].sum()} in all"],
      [label, draw(levels, highest), "peak {highest}"],
    ]
    :pond => [[label, draw(levels, highest), "peak {highest}"]]
    :village(bank) => [[label, draw(levels, bank), "peak {highest}, bank {bank}"]]
  }
}

fn gauge_mark(river: River, gauge: Gauge) -> Str {
  if river.gauges.has(gauge) { " (g)" } else { "" }
}

fn peak(strip: [Int]) -> Int { strip.max() else panic("a run has at least one tick") }

// Any water at all shows, and the full bar is kept for what's above `top`.
fn draw(strip: [Int], top: Int) -> Text {
  strip.map(value => bars[bar_height(value, top)]).join("")
}

fn bar_height(value: Int, top: Int) -> Int {
  require value >= 0, top >= 0
  claim (result == 0) == (value == 0)
  claim (result == full_bar) == (value > top)

  if value == 0 { return 0 }
  if value > top { return full_bar }
  value.mul_div(full_bar - 1, top, :ceiling) else panic("the value is at most the top")
}

// Each label ends above the column whose last tick it names. One that would touch the label before
// it is left out.
fn Chart.ruler(self) -> Text {
  var ruler = "1"
  step = columns_per_label * @ticks_per_column
  for tick in step..=@ticks by step {
    label = "{tick}"
    room = tick / @ticks_per_column - ruler.size
    if label.size < room { ruler.add(label.pad_start(room)) }
  }

  ruler
}

fn Chart.legend(self) -> Text {
  var legend = "(g) has a gauge   █ over the bank   * lamp lit   ! flooded   X flooded, lamp dark\n"
  if @ticks_per_column > 1 {
    legend.add(
      "Each column covers {@ticks_per_column} ticks: their total rain and highest level.\n"
    )
  }

  legend
}
