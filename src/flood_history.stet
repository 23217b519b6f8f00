// One village's record of its warnings and floods, and of the notice that it had.

// A run of ticks, including both ends.
pub data Spell { first: Size, last: Size }

// `notice` is for how many ticks before the flood the lamp had been lit and the village dry. It's
// none if the lamp was dark as the flood began. `stayed_lit` says that the lamp was also lit in the
// tick before that notice, and so since the last flood.
pub data Flood { spell: Spell, notice: Size?, stayed_lit: Bool = false }

// A spell with the lamp lit and the village dry. `is_notice` says that it's a flood's notice.
pub data Warning { spell: Spell, is_notice: Bool = false }

pub type FloodHistory {
  now: Size = 0,
  last_dark: Size = 0,  // the latest tick with the lamp dark, or 0 if there's none
  pub readonly floods: List<Flood> = [],
  pub readonly warnings: List<Warning> = [],

  // All that it has been told, with an item for each tick.
  pub readonly lit: ProofOnly<List<Bool>> = proof_only([]),
  pub readonly flooded: ProofOnly<List<Bool>> = proof_only([]),
}
  claim @lit.size == @now and @flooded.size == @now
  claim @last_dark <= @now and not was(@lit, @last_dark)
  claim every tick in @last_dark + 1..=@now { was(@lit, tick) }

  // No flood or warning is left out, made up or split in two.
  claim are_all_spells(@floods.map(flood => flood.spell), @flooded)
  claim are_all_spells(@warnings.map(warning => warning.spell), warned(@lit, @flooded))

  // A flood's notice is the time that the lamp had been lit and the village dry, without a break,
  // when it began.
  claim every flood in @floods { has_its_notice(flood, @lit, @flooded) }

  // It never includes a tick under water.
  claim every flood in @floods {
    every tick in flood.spell.first - (flood.notice else 0)..flood.spell.first {
      not was(@flooded, tick)
    }
  }

  // A warning is a notice if a flood began in the next tick with the lamp lit.
  claim every warning in @warnings {
    next = warning.spell.last + 1
    warning.is_notice == (was(@flooded, next) and was(@lit, next))
  }

// Each tick with the lamp lit and the village dry is told: as notice, or else by its own warning.
pub proof fn no_warning_is_left_out(history: FloodHistory, tick: Int) {
  require was_warned(history.lit, history.flooded, tick)
  claim history.floods.any(
    flood => flood.spell.first - (flood.notice else 0) <= tick < flood.spell.first
  ) or history.warnings.any(warning => not warning.is_notice and covers(warning.spell, tick))

  prove history.warnings.any(warning => covers(warning.spell, tick))

  if history.warnings.first_where(each => covers(each.spell, tick)) is some(warning)
      and warning.is_notice {
    spec onset = warning.spell.last + 1
    prove every earlier in tick..onset { was_warned(history.lit, history.flooded, earlier) }
  }
}

spec fn covers(spell: Spell, tick: Int) -> Bool { spell.first <= tick <= spell.last }

// What a timeline says of a tick. The first is tick 1, and nothing is true outside the timeline.
spec fn was(timeline: [Bool], tick: Int) -> Bool {
  1 <= tick <= timeline.size and timeline[tick - 1]
}

// Whether the timeline is true throughout the spell, and false on either side of it.
spec fn is_whole(spell: Spell, timeline: [Bool]) -> Bool {
  1 <= spell.first <= spell.last <= timeline.size
    and every tick in spell.first..=spell.last { was(timeline, tick) }
    and not was(timeline, spell.first - 1)
    and not was(timeline, spell.last + 1)
}

// Whether these are all of the timeline's spells, each once and in order.
spec fn are_all_spells(spells: [Spell], timeline: [Bool]) -> Bool {
  every spell in spells { is_whole(spell, timeline) }
    and every later in 0..spells.size {
      every earlier in 0..later { spells[earlier].last < spells[later].first }
    }
    and every tick in 1..=timeline.size {
      if was(timeline, tick) {
        any spell in spells { spell.first <= tick <= spell.last }
      }
    }
}

spec fn was_warned(lit: [Bool], flooded: [Bool], tick: Int) -> Bool {
  was(lit, tick) and not was(flooded, tick)
}

spec fn warned(lit: [Bool], flooded: [Bool]) -> [Bool] {
  range_list(0, lit.size).map(at => was_warned(lit, flooded, at + 1))
}

spec fn has_its_notice(flood: Flood, lit: [Bool], flooded: [Bool]) -> Bool {
  onset = flood.spell.first
  ticks = flood.notice else return not was(lit, onset) and not flood.stayed_lit
  was(lit, onset)
    and every tick in onset - ticks..onset { was_warned(lit, flooded, tick) }
    and not was_warned(lit, flooded, onset - ticks - 1)
    and flood.stayed_lit == was(lit, onset - ticks - 1)
}

pub fn FloodHistory.new() -> FloodHistory {
  claim result.lit.is_empty() and result.flooded.is_empty()

  FloodHistory {}
}

// Records the next tick.
pub fn FloodHistory.record(edit self, is_lit: Bool, is_flooded: Bool) {
  claim @lit == old @lit + [is_lit] and @flooded == old @flooded + [is_flooded]

  @now += 1
  @lit = proof_only(@lit + [is_lit])
  @flooded = proof_only(@flooded + [is_flooded])
  prove warned(@lit, @flooded) == warned(old @lit, old @flooded) + [is_lit and not is_flooded]
  if is_lit { record_lamp(edit @warnings, @now, is_flooded) } else { @last_dark = @now }
  if not is_flooded { return }

  last_flooded = @floods.last()?.spell.last
  if last_flooded == @now - 1 {
    @floods[@floods.size - 1].spell.last = @now
  } else {
    @floods.push(new_flood(@now, @last_dark, last_flooded else 0))
  }
}

fn new_flood(now: Size, last_dark: Size, last_flooded: Size) -> Flood {
  spell = Spell { first: now, last: now }
  if last_dark == now { return Flood { spell, notice: none } }
  notice = now - 1 - max(last_dark, last_flooded)
  Flood { spell, notice, stayed_lit: last_dark < last_flooded }
}

// Notes that the lamp is lit.
fn record_lamp(edit warnings: List<Warning>, now: Size, is_flooded: Bool) {
  if warnings.last()?.spell.last == now - 1 {
    edit warning = warnings[warnings.size - 1]
    if is_flooded { warning.is_notice = true } else { warning.spell.last = now }
  } else if not is_flooded {
    warnings.push(Warning { spell: Spell { first: now, last: now } })
  }
}
