import ./exhibit { Exhibit }
import ./river_file
import ./script

// No gauge shows the controller any of this.
const valley = """
  tray Hills
  pond Beel
  village Town bank 50
  channel Hills to Beel delay 3 width 9 sill 4 gate Dam speed 9 open 9
  channel Beel to Town delay 1 width 9 sill 100 gate Weir speed 9 open 9
  channel Town to sea delay 1 width 9
  forecast 0
  """

fn is_coming_to_town(script_text: Str) -> Bool {
  river = river_file.parse(valley)
  var exhibit = Exhibit(river)
  script.parse(script_text, river).play((_, actions) => exhibit.tick(actions))
  water_coming(river, exhibit.water)[2]
}

test "one unit above a sill is coming, however high the sills after it" {
  expect not is_coming_to_town("run 1\nat 1 rain Hills 4")
  expect is_coming_to_town("run 1\nat 1 rain Hills 5")
}

test "water is no longer coming once it rests below a sill" {
  expect is_coming_to_town("run 4\nat 1 rain Hills 5")
  expect not is_coming_to_town("run 5\nat 1 rain Hills 5")
}

test "a gate bars the way only if its opening and handle are both 0" {
  gate = each("Dam", "Weir")
  shut = "run 3\nat 3 rain Hills 9\nat 1 gate {gate} 0"
  expect not is_coming_to_town(shut)
  expect is_coming_to_town("{shut}\nat 3 gate {gate} 1")
  expect is_coming_to_town("{shut}\nat 2 jam {gate} for 2")
}

test "a shut gate doesn't stop the water that's already past it" {
  expect is_coming_to_town("run 3\nat 1 rain Hills 5\nat 2 gate Dam 0")
  expect not is_coming_to_town("run 3\nat 1 rain Hills 5\nat 2 gate Weir 0")
}
