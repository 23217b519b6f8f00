import random
import ./flood_history { Flood }
import ./keeper { Keeper }
import ./model { World }
import ./real_run { RealRun }
import ./river_file
import ./script
import ./visit { tick_with_orders }

const valley = """
  tray Hills
  pond Haor
  village Town bank 5
  channel Hills to Haor delay 2 width 9
  channel Haor to Town delay 3 width 9 gate Sluice speed 3 open 9
  channel Town to sea delay 1 width 9
  """

// Returns a mark for each tick: . if the lamp is dark, * if it's lit, and ! or X for a flood with
// the lamp lit or dark.
fn lamps(equipment: Str, events: Str) -> Text {
  river = river_file.parse("{valley}\n{equipment}")
  var exhibit = Exhibit(river), marks = ""
  script.parse("run 12\n{events}", river).play((_, actions) => {
    exhibit.tick(actions)
    marks.add(match (exhibit.water.floods(river.villages[0]), exhibit.controller.is_lit(0)) {
      (false, false) => "."
      (false, true) => "*"
      (true, true) => "!"
      (true, false) => "X"
    })
  })

  marks
}

const storm = "at 3 rain Hills 9"

test "the farther upstream the gauge, the earlier the warning" {
  expect lamps("forecast 20\ngauge Hills", storm) == "..*******!.."
  expect lamps("forecast 20\ngauge Haor", storm) == ".....****!.."
  expect lamps("forecast 20\ngauge Town", storm) == ".........!.."
  expect lamps("forecast 20", storm) == ".........X.."
}

test "the forecast reaches exactly as far as staff say" {
  expect lamps("forecast 2\ngauge Hills", storm) == ".......**!.."
  expect lamps("forecast 0\ngauge Hills", storm) == ".........!.."
}

test "water that's level with the bank hasn't crossed it, however many gauges it passes" {
  equipment = "forecast 20\ngauge Hills\ngauge Haor\ngauge Town"
  expect lamps(equipment, "at 3 rain Hills 5") == "............"
  expect lamps(equipment, "at 3 rain Hills 6") == "..*******!.."
}

test "the controller only knows that a gate is closing if the gate has a gauge" {
  events = "{storm}\nat 5 gate Sluice 0"
  expect lamps("forecast 20\ngauge Hills\ngauge Sluice", events) == "..**........"
  expect lamps("forecast 20\ngauge Hills", events) == "..********.."
}

test "a gauge shows that a gate hasn't moved, but not that it's jammed or for how long" {
  equipment = "forecast 20\ngauge Hills\ngauge Sluice"
  events = "{storm}\nat 2 gate Sluice 0"
  expect lamps(equipment, events) == "............"

  // The controller keeps expecting the gate to close, until the water is too near for that to help.
  expect lamps(equipment, "{events}\nat 3 jam Sluice for 9") == ".....****!.."
}

test "after a jam, the gate's gauge is enough to tell how much water got through" {
  equipment = "forecast 20\ngauge Hills\ngauge Sluice"
  events = "at 3 rain Hills 6\nat 5 gate Sluice 0\nat 7 jam Sluice"
  expect lamps(equipment, events) == "..**..***!.."
  expect lamps("{equipment}\ngauge Town", events) == "..**..***!.."
}

test "with every gauge, a flood is foreseen once it's in range and visitors have stopped" (
  generated: World,
) {
  var world = copy generated
  world.add_every_gauge()
  river = river_file.parse(world.river_text())
  var exhibit = Exhibit(river), last_action = 0, last_dark = List.filled(river.villages.size, 0)
  visit = script.parse(world.script_text(), river)
  var keeper = Keeper(visit.orders)
  visit.play((tick, edit actions) => {
    tick_with_orders(edit exhibit, edit keeper, edit actions)

    expect exhibit.controller.estimate == exhibit.water
    if actions != Actions {} { last_action = tick }
    for index, village in river.villages {
      if not exhibit.controller.is_lit(index) { last_dark[index] = tick }
      if exhibit.water.levels[village.place] > village.bank {
        expect last_dark[index] < max(last_action, tick - river.horizon)
      }
    }
  })
}

// Returns the same river, with its channel lines in another order.
fn with_channels_shuffled(river_text: Str, seed: u64) -> Text {
  lines = river_text.lines()
  var channels = lines.filter(line => line.starts_with("channel")), rng = random.new(seed)
  rng.shuffle(edit channels)
  gauges = lines.filter(line => line.starts_with("gauge"))
  places = lines.filter(line => not channels.has(line) and not gauges.has(line))
  (places + channels + gauges).join("\n")
}

// Returns each tick's levels and lamps, and each village's floods with their notice.
fn seen(river_text: Str, script_text: Str) -> (List<Text>, List<List<Flood>>) {
  river = river_file.parse(river_text)
  visit = script.parse(script_text, river)
  var real = RealRun(river, visit.orders), ticks = List<Text>()
  visit.play((_, edit actions) => {
    real.tick(edit actions)
    lit = List.filled_by(river.villages.size, index => real.exhibit.controller.is_lit(index))
    ticks.push("{real.exhibit.water.levels} {lit}")
  })

  (ticks, real.histories.map(history => history.floods))
}

test "reordering the channel lines changes no level, lamp or notice" (world: World, seed: u64) {
  shuffled = with_channels_shuffled(world.river_text(), seed)
  expect seen(shuffled, world.script_text()) == seen(world.river_text(), world.script_text())
}
