// The report's lines about each village's floods and warnings, and the notice that it had.
import unicode
import ./flood_history { Flood, FloodHistory, Spell }
import ./river { River }

pub fn text(river: River, histories: [FloodHistory], last_tick: Size) -> Text {
  var rows = List<List<Text>>()
  for index, village in river.villages {
    for line_index, line in story(histories[index], last_tick) {
      rows.push([if line_index == 0 { river.places[village.place].name } else { "" }, line])
    }
  }

  unicode.format_table(rows, [])
}

// Returns a line for each of a village's floods, and each warning that's no notice, earliest first.
fn story(history: FloodHistory, last_tick: Size) -> List<Text> {
  var lines = List<(Size, Text)>()
  for flood in history.floods {
    line = "flooded {describe_spell(flood.spell, last_tick)}, with {describe_notice(flood)}"
    lines.push((flood.spell.first, line))
  }

  for warning in history.warnings {
    if warning.is_notice { continue }
    outcome = describe_outcome(warning.spell.last == last_tick, not history.floods.is_empty())
    lines.push(
      (warning.spell.first, "warned {describe_spell(warning.spell, last_tick)}, but {outcome}")
    )
  }

  if lines.is_empty() { return ["stayed dry"] }
  lines.sorted_by(((tick, _)) => tick).map(((_, line)) => line)
}

table describe_outcome(lasts_to_the_end: Bool, was_flooded: Bool) -> Str {
  false | _     => "dry while it lasted"
  true  | false => "dry so far"
  true  | true  => "not flooded again so far"
}

fn describe_spell(spell: Spell, last_tick: Size) -> Text {
  if spell.last == last_tick { return "from tick {spell.first} to the end" }
  if spell.last == spell.first { return "at tick {spell.first}" }
  "from tick {spell.first} to {spell.last}"
}

fn describe_notice(flood: Flood) -> Text {
  ticks = flood.notice else return "no notice (its lamp was dark)"
  if ticks == 0 { return "no notice (its lamp lit as the water came)" }
  notice = "{describe_ticks(ticks)} of notice"
  if flood.stayed_lit { return "{notice} (its lamp stayed lit after the last flood)" }
  "{notice} (its lamp lit at tick {flood.spell.first - ticks})"
}

pub fn describe_ticks(ticks: Size) -> Text {
  if ticks == 1 { "1 tick" } else { "{ticks} ticks" }
}
