test "a village's story has every kind of line, in order of time" {
  marks = "*.**!!.!.XX.**"
  var diary = Diary()
  expect story(diary, 1) == ["stayed dry"]
  for mark in marks.bytes { diary.record(mark is '*' | '!', mark is '!' | 'X') }
  expect story(diary, marks.size) == [
    "warned at tick 1, but dry while it lasted",
    "flooded from tick 5 to 6, with 2 ticks of notice (its lamp lit at tick 3)",
    "flooded at tick 8, with no notice (its lamp lit as the water came)",
    "flooded from tick 10 to 11, with no notice (its lamp was dark)",
    "warned from tick 13 to the end, but dry so far",
  ]
}
