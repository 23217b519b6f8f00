// What visitors see after a run: the levels, each village's notice, what the orders did, and where
// the water went.
import unicode
import ./chart { Chart }
import ./chronicle { Chronicle }
import ./diary { Diary, Flood, Spell }
import ./keeper { Keeper }
import ./ledger { Ledger }
import ./river { River }
import ./script { Script }
import ./water { Water }

// Runs the script, and returns the report.
pub fn run(river: River, script: Script) -> Text {
  var chronicle = Chronicle(river), keeper = Keeper(script.orders)
  var chart = Chart(river, script.ticks), ledger = Ledger(river)
  script.play((tick, edit actions) => {
    keeper.add_turns(edit actions.turns)
    ledger.record(river, tick, keeper.due, actions.turns)
    chronicle.tick(actions)
    chart.record(river, tick, actions, chronicle.exhibit)
    keeper.watch(chronicle.exhibit.controller)
  })

  sections = [
    chart.text(river),
    notices(river, chronicle.diaries, script.ticks),
    ledger.text(script.orders),
    balance(chronicle.exhibit.water),
  ]

  sections.filter(section => not section.is_empty()).join("\n")
}

fn notices(river: River, diaries: [Diary], last_tick: Size) -> Text {
  var rows = List<List<Text>>()
  for index, village in river.villages {
    for line_index, line in story(diaries[index], last_tick) {
      rows.push([if line_index == 0 { river.places[village.place].name } else { "" }, line])
    }
  }

  unicode.format_table(rows, [])
}

// Returns a line for each of a village's floods, and each warning that had none, earliest first.
fn story(diary: Diary, last_tick: Size) -> List<Text> {
  var lines = List<(Size, Text)>()
  for flood in diary.floods {
    line = "flooded {describe_spell(flood.spell, last_tick)}, with {describe_notice(flood)}"
    lines.push((flood.spell.first, line))
  }

  for warning in diary.warnings {
    if warning.came_true { continue }
    outcome = if warning.spell.last == last_tick { "dry so far" } else { "dry while it lasted" }
    lines.push(
      (warning.spell.first, "warned {describe_spell(warning.spell, last_tick)}, but {outcome}")
    )
  }

  if lines.is_empty() { return ["stayed dry"] }
  lines.sorted_by(((tick, _)) => tick).map(((_, line)) => line)
}

fn describe_spell(spell: Spell, last_tick: Size) -> Text {
  if spell.last == last_tick { return "from tick {spell.first} to the end" }
  if spell.last == spell.first { return "at tick {spell.first}" }
  "from tick {spell.first} to {spell.last}"
}

fn describe_notice(flood: Flood) -> Text {
  ticks = flood.notice else return "no notice (its lamp was dark)"
  if ticks == 0 { return "no notice (its lamp lit as the water came)" }
  unit = if ticks == 1 { "tick" } else { "ticks" }
  "{ticks} {unit} of notice (its lamp lit at tick {flood.spell.first - ticks})"
}

fn balance(water: Water) -> Text {
  parts = "{water.stored()} stored + {water.traveling()} traveling + {water.drained} drained away"
  "Water: {water.poured} poured in = {parts}\n"
}
