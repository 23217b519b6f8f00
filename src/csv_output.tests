import ./model { Event, Tick, World }
import ./river_file

// Returns the row for each tick.
fn rows(world: World) -> List<Text> {
  river = river_file.parse(world.river_text())
  var written = List<Text>()
  run(river, script.parse(world.script_text(), river), row => written.push(row.utf8_lossy()))
  written.split_off(1)
}

test "every level, gate, lamp and total matches the plain model" (world: World) {
  expect rows(world) == world.expected_rows()
}

// Returns the part of an event that has happened by the end of a tick.
fn so_far(event: Event, now: Tick) -> Event? {
  match event {
    :rain(tick, tray, amount, ticks) if tick <= now =>
      :rain(tick, tray, amount, min(ticks, now - tick + 1))
    :turn(tick, _, _) if tick <= now => event
    :jam(tick, gate, ticks) if tick <= now => :jam(tick, gate, min(ticks, now - tick + 1))
    :order(_) => event
    else => none
  }
}

test "no lamp depends on what the script has yet to do" (world: World, now: Tick) {
  past = World { ..world, events: world.events.filter_map(event => so_far(event, now)) }
  expect rows(world)[..now] == rows(past)[..now]
}

test "a name with a comma is quoted" {
  expect header(river_file.parse("pond A,B\nforecast 1"))
    == "tick,\"A,B level\",poured,stored,traveling,drained\n"
}
