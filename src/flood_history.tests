// Each mark is a tick: . if the lamp is dark, * if it's lit, and ! or X for a flood with the lamp
// lit or dark.
pub fn history_of(marks: Str) -> FloodHistory {
  var history = FloodHistory()
  for mark in marks.bytes { history.record(mark is '*' | '!', mark is '!' | 'X') }
  history
}

fn notices(marks: Str) -> List<Size?> { history_of(marks).floods.map(flood => flood.notice) }

test "notice runs from when the lamp last came on, or the last flood ended" {
  expect notices(".***!!.") == [3]
  expect notices("**.*!") == [1]
  expect notices("*!**!") == [1, 2]
}

test "a lamp stayed lit only if it was lit in the last flood's last tick, and ever since" {
  stayed_lit = history_of("*!*!X*!*.*!*X").floods.map(flood => flood.stayed_lit)
  expect stayed_lit == [false, true, false, false, false]
}

test "a lamp that lights with the flood, after it or too soon gives no notice" {
  expect notices("!") == [0]
  expect notices("X!!") == [none]
  expect notices("***X") == [none]
}

test "a warning ends at a flood, and is its notice if the lamp is still lit" {
  expect history_of("**.*!*X*").warnings == [
    Warning { spell: Spell { first: 1, last: 2 }, is_notice: false },
    Warning { spell: Spell { first: 4, last: 4 }, is_notice: true },
    Warning { spell: Spell { first: 6, last: 6 }, is_notice: false, stayed_lit: true },
    Warning { spell: Spell { first: 8, last: 8 }, is_notice: false },
  ]
}

data Sight { is_lit: Bool, is_flooded: Bool }

test "each flood matches a count through the whole history" (sights: List<Sight>) {
  warned = Sight { is_lit: true, is_flooded: false }
  var history = FloodHistory(), expected = List<Flood>()
  for index, sight in sights {
    history.record(sight.is_lit, sight.is_flooded)
    if not sight.is_flooded or (index > 0 and sights[index - 1].is_flooded) { continue }

    var end = index, lit_from = index
    while end < sights.size and sights[end].is_flooded { end += 1 }
    while lit_from > 0 and sights[lit_from - 1] == warned { lit_from -= 1 }
    notice: Size? = if sight.is_lit { index - lit_from } else { none }
    stayed_lit = sight.is_lit and sights.get(lit_from - 1)?.is_lit == true
    expected.push(Flood { spell: Spell { first: index + 1, last: end }, notice, stayed_lit })
  }

  expect history.floods == expected
}
