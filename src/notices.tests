import ./flood_history { history_of }
import ./model

test "a village's story has every kind of line, in order of time" {
  marks = "*.**!!.!.XX.**"
  expect story(FloodHistory(), 1) == ["stayed dry"]
  expect story(history_of(marks), marks.size) == [
    "warned at tick 1, but dry while it lasted",
    "flooded from tick 5 to 6, with 2 ticks of notice (its lamp lit at tick 3)",
    "flooded at tick 8, with no notice (its lamp lit as the water came)",
    "flooded from tick 10 to 11, with no notice (its lamp was dark)",
    "warned from tick 13 to the end, but not flooded again so far",
  ]
}

test "a village that has been flooded is never called dry so far" {
  expect story(history_of("!*.*"), 4) == [
    "flooded at tick 1, with no notice (its lamp lit as the water came)",
    "warned at tick 2, but dry while it lasted",
    "warned from tick 4 to the end, but not flooded again so far",
  ]
}

// Generated rivers seldom flood a village twice, so this draws the lamp and the floods directly.
test "any history of lamps and floods is told as the plain model tells it" (
  lit: [Bool; model.run_ticks],
  flooded: [Bool; model.run_ticks],
) {
  var history = FloodHistory()
  for at, is_lit in lit { history.record(is_lit, flooded[at]) }
  expect story(history, model.run_ticks) == model.story(lit, flooded)
}

test "a notice is written like the report's other numbers" {
  spell = Spell { first: 3000, last: 3000 }
  expect describe_notice(Flood { spell, notice: 1 }).starts_with("1 tick of notice")
  expect describe_notice(Flood { spell, notice: 2000 }).starts_with("2000 ticks of notice")
}
