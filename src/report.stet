// Puts together what visitors see after a run: the levels, each village's notice, what the gates
// did, and where the water went.
import ./baseline
import ./chart { Chart }
import ./comparison
import ./notices
import ./real_run { RealRun }
import ./river { River }
import ./script { Script }
import ./toll { Toll }
import ./turn_list { TurnList }
import ./water { Water }

// Runs the script, and returns the report.
pub fn run(river: River, script: Script) -> Text {
  // This comes first, so that its table is gone before the real one takes up memory.
  baseline_tolls: List<Toll>? = if script.has_gate_lines() {
    baseline.run(river, script)
  } else {
    none
  }

  var real = RealRun(river, script.orders)
  var chart = Chart(river, script.ticks), turn_list = TurnList(river)
  script.play((tick, edit actions) => {
    turn_list.record(river, tick, real.keeper.due, actions.turns)
    real.tick(edit actions)
    chart.record(river, tick, actions, real.exhibit)
  })

  sections = [
    chart.text(river),
    notices.text(river, real.histories, script.ticks),
    turn_list.text(script.orders),
    baseline_tolls.map(tolls => comparison.text(river, real, tolls)) else "",
    balance(real.exhibit.water),
  ]

  sections.filter(section => not section.is_empty()).join("\n")
}

fn balance(water: Water) -> Text {
  parts = "{water.stored()} stored + {water.traveling()} traveling + {water.drained} drained away"
  "Water: {water.poured} poured in = {parts}\n"
}
