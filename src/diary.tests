// Each mark is a tick: . if the lamp is dark, * if it's lit, and ! or X for a flood with the lamp
// lit or dark.
fn diary_of(marks: Str) -> Diary {
  var diary = Diary()
  for mark in marks.bytes { diary.record(mark is '*' | '!', mark is '!' | 'X') }
  diary
}

fn notices(marks: Str) -> List<Size?> { diary_of(marks).floods.map(flood => flood.notice) }

test "notice runs from when the lamp last came on" {
  expect notices(".***!!.") == [3]
  expect notices("**.*!") == [1]
  expect notices("*!**!") == [1, 4]
}

test "a lamp that lights with the flood, after it or too soon gives no notice" {
  expect notices("!") == [0]
  expect notices("X!!") == [none]
  expect notices("***X") == [none]
}

test "a warning came true if there was a flood while it was lit" {
  expect diary_of("**.*!*X*").warnings == [
    Warning { spell: Spell { first: 1, last: 2 }, came_true: false },
    Warning { spell: Spell { first: 4, last: 6 }, came_true: true },
    Warning { spell: Spell { first: 8, last: 8 }, came_true: false },
  ]
}

data Sight { is_lit: Bool, is_flooded: Bool }

test "each flood matches a count through the whole history" (history: List<Sight>) {
  var diary = Diary(), expected = List<Flood>()
  for index, sight in history {
    diary.record(sight.is_lit, sight.is_flooded)
    if not sight.is_flooded or (index > 0 and history[index - 1].is_flooded) { continue }

    var end = index, lit_from = index
    while end < history.size and history[end].is_flooded { end += 1 }
    while lit_from > 0 and history[lit_from - 1].is_lit { lit_from -= 1 }
    notice: Size? = if sight.is_lit { index - lit_from } else { none }
    expected.push(Flood { spell: Spell { first: index + 1, last: end }, notice })
  }

  expect diary.floods == expected
}
