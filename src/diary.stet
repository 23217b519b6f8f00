// One village's record of its warnings and floods, and of the notice that it had.

// A run of ticks, including both ends.
pub data Spell { first: Size, last: Size }

// `notice` is how many ticks before the flood its lamp came on. It's none if the lamp was dark as
// the flood began.
pub data Flood { spell: Spell, notice: Size? }

pub data Warning { spell: Spell, came_true: Bool = false }

pub type Diary {
  now: Size = 0,
  pub readonly flooded_ticks: Size = 0,
  pub readonly floods: List<Flood> = [],
  pub readonly warnings: List<Warning> = [],

  // All that it has been told, with an item for each tick.
  pub readonly lit: ProofOnly<List<Bool>> = proof_only([]),
  pub readonly flooded: ProofOnly<List<Bool>> = proof_only([]),
}
  claim @lit.size == @now and @flooded.size == @now
  claim @flooded_ticks == @flooded.count(is_flooded => is_flooded)

  // No flood or warning is left out, made up or split in two.
  claim are_all_spells(@floods.map(flood => flood.spell), @flooded)
  claim are_all_spells(@warnings.map(warning => warning.spell), @lit)

  // A flood's notice is the time that the lamp had been lit, without a break, when it began.
  claim every flood in @floods { is_notice(flood.notice, @lit, flood.spell.first) }

  // It never includes a tick under water.
  claim every flood in @floods {
    every tick in flood.spell.first - (flood.notice else 0)..flood.spell.first {
      not was(@flooded, tick)
    }
  }

  // A warning came true if there was a flood while it lasted.
  claim every warning in @warnings {
    warning.came_true
      == any tick in warning.spell.first..=warning.spell.last { was(@flooded, tick) }
  }

// What a history says of a tick. The first is tick 1, and nothing is true outside the history.
spec fn was(history: [Bool], tick: Int) -> Bool { 1 <= tick <= history.size and history[tick - 1] }

// Whether the history is true throughout the spell, and false on either side of it.
spec fn is_whole(spell: Spell, history: [Bool]) -> Bool {
  1 <= spell.first <= spell.last <= history.size
    and every tick in spell.first..=spell.last { was(history, tick) }
    and not was(history, spell.first - 1)
    and not was(history, spell.last + 1)
}

// Whether these are all of the history's spells, each once and in order.
spec fn are_all_spells(spells: [Spell], history: [Bool]) -> Bool {
  every spell in spells { is_whole(spell, history) }
    and every later in 0..spells.size {
      every earlier in 0..later { spells[earlier].last < spells[later].first }
    }
    and every tick in 1..=history.size {
      if was(history, tick) {
        any spell in spells { spell.first <= tick <= spell.last }
      }
    }
}

spec fn is_notice(notice: Size?, lit: [Bool], onset: Int) -> Bool {
  ticks = notice else return not was(lit, onset)
  not was(lit, onset - ticks - 1) and every tick in onset - ticks..=onset { was(lit, tick) }
}

pub fn Diary.new() -> Diary {
  claim result.lit.is_empty() and result.flooded.is_empty()

  Diary {}
}

// Records the next tick.
pub fn Diary.record(edit self, is_lit: Bool, is_flooded: Bool) {
  claim @lit == old @lit + [is_lit] and @flooded == old @flooded + [is_flooded]

  @now += 1
  @lit = proof_only(@lit + [is_lit])
  @flooded = proof_only(@flooded + [is_flooded])
  notice: Size? = if is_lit { record_lamp(edit @warnings, @now, is_flooded) } else { none }
  if not is_flooded { return }

  @flooded_ticks += 1
  if @floods.last()?.spell.last == @now - 1 {
    @floods[@floods.size - 1].spell.last = @now
  } else {
    @floods.push(Flood { spell: Spell { first: @now, last: @now }, notice })
  }
}

// Notes that the lamp is lit, and returns how long ago it came on.
fn record_lamp(edit warnings: List<Warning>, now: Size, is_flooded: Bool) -> Size {
  if warnings.last()?.spell.last != now - 1 {
    warnings.push(Warning { spell: Spell { first: now, last: now } })
  }

  edit warning = warnings[warnings.size - 1]
  warning.spell.last = now
  if is_flooded { warning.came_true = true }
  now - warning.spell.first
}
