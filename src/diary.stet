// One village's record of its warnings and floods, and of the notice that it had.

// A run of ticks, including both ends.
pub data Spell { first: Size, last: Size }

// `notice` is how many ticks before the flood its lamp came on. It's none if the lamp was dark as
// the flood began.
pub data Flood { spell: Spell, notice: Size? }

pub data Warning { spell: Spell, came_true: Bool = false }

pub type Diary {
  now: Size = 0,
  pub readonly floods: List<Flood> = [],
  pub readonly warnings: List<Warning> = [],
}

pub fn Diary.new() -> Diary { Diary {} }

// Records the next tick.
pub fn Diary.record(edit self, is_lit: Bool, is_flooded: Bool) {
  @now += 1
  notice: Size? = if is_lit { @record_lamp(is_flooded) } else { none }
  if not is_flooded { return }

  if @floods.last()?.spell.last == @now - 1 {
    @floods[@floods.size - 1].spell.last = @now
  } else {
    @floods.push(Flood { spell: Spell { first: @now, last: @now }, notice })
  }
}

// Notes that the lamp is lit, and returns how long ago it came on.
fn Diary.record_lamp(edit self, is_flooded: Bool) -> Size {
  if @warnings.last()?.spell.last != @now - 1 {
    @warnings.push(Warning { spell: Spell { first: @now, last: @now } })
  }

  edit warning = @warnings[@warnings.size - 1]
  warning.spell.last = @now
  if is_flooded { warning.came_true = true }
  @now - warning.spell.first
}
