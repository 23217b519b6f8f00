// What visitors see after a run: the levels, each village's notice, what the gates did, and where
// the water went.
import unicode
import ./baseline
import ./chart { Chart }
import ./flood_history { Flood, FloodHistory, Spell }
import ./real_run { RealRun }
import ./river { River }
import ./routes
import ./script { Script }
import ./toll { Toll }
import ./turn_list { TurnList }
import ./water { Water }

// Runs the script, and returns the report.
pub fn run(river: River, script: Script) -> Text {
  // This comes first, so that its table is gone before the real one takes up memory.
  baseline_tolls: List<Toll>? = if script.has_gate_lines() {
    baseline.run(river, script)
  } else {
    none
  }

  var real = RealRun(river, script.orders)
  var chart = Chart(river, script.ticks), turn_list = TurnList(river)
  script.play((tick, edit actions) => {
    real.tick(edit actions)
    turn_list.record(river, tick, real.keeper.made, actions.turns)
    chart.record(river, tick, actions, real.exhibit)
  })

  sections = [
    chart.text(river),
    notices(river, real.histories, script.ticks),
    turn_list.text(script.orders),
    baseline_tolls.map(tolls => outcomes(river, real, tolls)) else "",
    balance(real.exhibit.water),
  ]

  sections.filter(section => not section.is_empty()).join("\n")
}

fn notices(river: River, histories: [FloodHistory], last_tick: Size) -> Text {
  var rows = List<List<Text>>()
  for index, village in river.villages {
    for line_index, line in story(histories[index], last_tick) {
      rows.push([if line_index == 0 { river.places[village.place].name } else { "" }, line])
    }
  }

  unicode.format_table(rows, [])
}

// Returns a line for each of a village's floods, and each warning that's no notice, earliest first.
fn story(history: FloodHistory, last_tick: Size) -> List<Text> {
  var lines = List<(Size, Text)>()
  for flood in history.floods {
    line = "flooded {describe_spell(flood.spell, last_tick)}, with {describe_notice(flood)}"
    lines.push((flood.spell.first, line))
  }

  for warning in history.warnings {
    if warning.is_notice { continue }
    outcome = describe_outcome(warning.spell.last == last_tick, not history.floods.is_empty())
    lines.push(
      (warning.spell.first, "warned {describe_spell(warning.spell, last_tick)}, but {outcome}")
    )
  }

  if lines.is_empty() { return ["stayed dry"] }
  lines.sorted_by(((tick, _)) => tick).map(((_, line)) => line)
}

table describe_outcome(lasts_to_the_end: Bool, was_flooded: Bool) -> Str {
  false | _     => "dry while it lasted"
  true  | false => "dry so far"
  true  | true  => "not flooded again so far"
}

fn describe_spell(spell: Spell, last_tick: Size) -> Text {
  if spell.last == last_tick { return "from tick {spell.first} to the end" }
  if spell.last == spell.first { return "at tick {spell.first}" }
  "from tick {spell.first} to {spell.last}"
}

fn describe_notice(flood: Flood) -> Text {
  ticks = flood.notice else return "no notice (its lamp was dark)"
  if ticks == 0 { return "no notice (its lamp lit as the water came)" }
  notice = "{describe_ticks(ticks)} of notice"
  if flood.stayed_lit { return "{notice} (its lamp stayed lit after the last flood)" }
  "{notice} (its lamp lit at tick {flood.spell.first - ticks})"
}

fn describe_ticks(ticks: Size) -> Text {
  if ticks == 1 { "1 tick" } else { "{ticks} ticks" }
}

// Returns a line for each village whose time under water the gates changed.
fn outcomes(river: River, real: RealRun, baseline: [Toll]) -> Text {
  var lines = ""
  for index, judged in verdicts(real, baseline) {
    found = judged else continue
    (toll, against) = (real.tolls[index], baseline[index])
    lines.add("{river.places[river.villages[index].place].name} {found.words}: ")
    lines.add("flooded for {describe_ticks(toll.flooded_ticks)}, ")
    lines.add("against {against.flooded_ticks} with no gate turned")
    if found is :shorter_but_deeper | :longer_but_shallower {
      lines.add("; peak {toll.peak}, against {against.peak}")
    }

    lines.add("\n")
  }

  if lines.is_empty() { "The gates changed no village's time under water\n" } else { lines }
}

pub table Verdict      | words: Str {
  harmed               | "was harmed"
  longer_but_shallower | "had a longer but shallower flood"
  shorter_but_deeper   | "had a shorter but deeper flood"
  helped               | "was helped"
  saved_so_far         | "was saved so far"
  saved                | "was saved"
}

// Judges each village at the end of a run. Its safety is in doubt while its lamp is lit, or any
// water is still coming to it.
pub fn verdicts(real: RealRun, baseline: [Toll]) -> List<Verdict?> {
  spec exhibit = real.exhibit
  claim result.size == real.histories.size
  claim every index, village in exhibit.controller.river.villages {
    is_in_doubt = exhibit.controller.is_lit(index)
      or routes.water_coming(exhibit.controller.river, exhibit.water)[village.place]
    result[index] == verdict(real.tolls[index], baseline[index], is_in_doubt)
  }

  river = real.exhibit.controller.river
  coming = routes.water_coming(river, real.exhibit.water)
  List.filled_by(river.villages.size, index => {
    is_in_doubt = real.exhibit.controller.is_lit(index) or coming[river.villages[index].place]
    verdict(real.tolls[index], baseline[index], is_in_doubt)
  })
}

fn verdict(toll: Toll, baseline: Toll, is_in_doubt: Bool) -> Verdict? {
  // No harm goes untold, and the gates get no credit that they didn't earn.
  spec is_longer = toll.flooded_ticks > baseline.flooded_ticks
  spec is_shorter = 0 < toll.flooded_ticks < baseline.flooded_ticks
  claim (result == :harmed) == (is_longer and toll.peak >= baseline.peak)
  claim (result == :longer_but_shallower) == (is_longer and toll.peak < baseline.peak)
  claim (result == :shorter_but_deeper) == (is_shorter and toll.peak > baseline.peak)
  claim (result == :helped) == (is_shorter and toll.peak <= baseline.peak)
  claim (result == :saved or result == :saved_so_far)
    == (0 == toll.flooded_ticks < baseline.flooded_ticks)

  // A village isn't called safe while that's in doubt.
  claim if result == :saved { not is_in_doubt }
  claim if result == :saved_so_far { is_in_doubt }

  if toll.flooded_ticks == baseline.flooded_ticks { return none }
  if toll.flooded_ticks > baseline.flooded_ticks {
    return if toll.peak < baseline.peak { :longer_but_shallower } else { :harmed }
  }

  if toll.flooded_ticks > 0 {
    return if toll.peak > baseline.peak { :shorter_but_deeper } else { :helped }
  }

  if is_in_doubt { :saved_so_far } else { :saved }
}

fn balance(water: Water) -> Text {
  parts = "{water.stored()} stored + {water.traveling()} traveling + {water.drained} drained away"
  "Water: {water.poured} poured in = {parts}\n"
}
