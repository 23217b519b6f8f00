// One village's record of its warnings and floods, and of the notice that it had.

// A run of ticks, including both ends.
pub data Spell { first: Size, last: Size }

// `notice` is for how many ticks before the flood the lamp had been lit and the village dry. It's
// none if the lamp was dark as the flood began. `stayed_lit` says that the lamp was also lit in the
// tick before that notice, and so since the last flood.
pub data Flood { spell: Spell, notice: Size?, stayed_lit: Bool = false }

// A spell with the lamp lit and the village dry. `is_notice` says that it's a flood's notice, and
// `stayed_lit` that the lamp was already lit, in a flood, in the tick before it.
pub data Warning { spell: Spell, is_notice: Bool = false, stayed_lit: Bool = false }

pub type FloodHistory {
  now: Size = 0,
  was_lit: Bool = false,  // in the latest tick
  pub readonly floods: List<Flood> = [],
  pub readonly warnings: List<Warning> = [],

  // All that it has been told, with an item for each tick.
  pub readonly lit: ProofOnly<List<Bool>> = proof_only([]),
  pub readonly flooded: ProofOnly<List<Bool>> = proof_only([]),
}
  claim @lit.size == @now and @flooded.size == @now
  claim @was_lit == was(@lit, @now)
  claim every warning in @warnings { warning.stayed_lit == was(@lit, warning.spell.first - 1) }

  // No flood or warning is left out, made up or split in two.
  claim are_all_spells(@floods.map(flood => flood.spell), @flooded)
  claim are_all_spells(@warnings.map(warning => warning.spell), warned(@lit, @flooded))

  // A flood's notice is the time that the lamp had been lit and the village dry, without a break,
  // when it began.
  claim every flood in @floods { has_its_notice(flood, @lit, @flooded) }

  // It never includes a tick under water.
  claim every flood in @floods {
    every tick in flood.spell.first - (flood.notice else 0)..flood.spell.first {
      not was(@flooded, tick)
    }
  }

  // A warning is a notice if a flood began in the next tick with the lamp lit.
  claim every warning in @warnings {
    next = warning.spell.last + 1
    warning.is_notice == (was(@flooded, next) and was(@lit, next))
  }

// Each tick with the lamp lit and the village dry is told: as notice, or else by its own warning.
pub proof fn no_warning_is_left_out(history: FloodHistory, tick: Int) {
  require was_warned(history.lit, history.flooded, tick)
  claim history.floods.any(
    flood => flood.spell.first - (flood.notice else 0) <= tick < flood.spell.first
  ) or history.warnings.any(warning => not warning.is_notice and covers(warning.spell, tick))

  prove history.warnings.any(warning => covers(warning.spell, tick))

  if history.warnings.first_where(each => covers(each.spell, tick)) is some(warning)
      and warning.is_notice {
    spec onset = warning.spell.last + 1
    prove every earlier in tick..onset { was_warned(history.lit, history.flooded, earlier) }
  }
}

spec fn covers(spell: Spell, tick: Int) -> Bool { spell.first <= tick <= spell.last }

// What a timeline says of a tick. The first is tick 1, and nothing is true outside the timeline.
spec fn was(timeline: [Bool], tick: Int) -> Bool {
  1 <= tick <= timeline.size and timeline[tick - 1]
}

// Whether the timeline is true throughout the spell, and false on either side of it.
spec fn is_whole(spell: Spell, timeline: [Bool]) -> Bool {
  1 <= spell.first <= spell.last <= timeline.size
    and every tick in spell.first..=spell.last { was(timeline, tick) }
    and not was(timeline, spell.first - 1)
    and not was(timeline, spell.last + 1)
}

// Whether these are all of the timeline's spells, each once and in order.
spec fn are_all_spells(spells: [Spell], timeline: [Bool]) -> Bool {
  every spell in spells { is_whole(spell, timeline) }
    and every later in 0..spells.size {
      every earlier in 0..later { spells[earlier].last < spells[later].first }
    }
    and every tick in 1..=timeline.size {
      if was(timeline, tick) {
        any spell in spells { spell.first <= tick <= spell.last }
      }
    }
}

spec fn was_warned(lit: [Bool], flooded: [Bool], tick: Int) -> Bool {
  was(lit, tick) and not was(flooded, tick)
}

spec fn warned(lit: [Bool], flooded: [Bool]) -> [Bool] {
  range_list(0, lit.size).map(at => was_warned(lit, flooded, at + 1))
}

spec fn has_its_notice(flood: Flood, lit: [Bool], flooded: [Bool]) -> Bool {
  onset = flood.spell.first
  ticks = flood.notice else return not was(lit, onset) and not flood.stayed_lit
  was(lit, onset)
    and every tick in onset - ticks..onset { was_warned(lit, flooded, tick) }
    and not was_warned(lit, flooded, onset - ticks - 1)
    and flood.stayed_lit == was(lit, onset - ticks - 1)
}

pub fn FloodHistory.new() -> FloodHistory {
  claim result.lit.is_empty() and result.flooded.is_empty()

  FloodHistory {}
}

// Records the next tick.
pub fn FloodHistory.record(edit self, is_lit: Bool, is_flooded: Bool) {
  claim @lit == old @lit + [is_lit] and @flooded == old @flooded + [is_flooded]

  @now += 1
  @lit = proof_only(@lit + [is_lit])
  @flooded = proof_only(@flooded + [is_flooded])
  prove warned(@lit, @flooded) == warned(old @lit, old @flooded) + [is_lit and not is_flooded]
  if is_flooded {
    record_flood(edit @floods, edit @warnings, @now, is_lit)
  } else if is_lit {
    record_warning(edit @warnings, @now, @was_lit)
  }

  @was_lit = is_lit
}

fn record_warning(edit warnings: List<Warning>, now: Size, was_lit: Bool) {
  if warnings.last()?.spell.last == now - 1 {
    warnings[warnings.size - 1].spell.last = now
  } else {
    warnings.push(Warning { spell: Spell { first: now, last: now }, stayed_lit: was_lit })
  }
}

fn record_flood(edit floods: List<Flood>, edit warnings: [Warning], now: Size, is_lit: Bool) {
  if floods.last()?.spell.last == now - 1 {
    floods[floods.size - 1].spell.last = now
  } else {
    floods.push(begin_flood(edit warnings, now, is_lit))
  }
}

// If the lamp is lit, the flood takes as its notice the warning that it ends.
fn begin_flood(edit warnings: [Warning], now: Size, is_lit: Bool) -> Flood {
  spell = Spell { first: now, last: now }
  if not is_lit { return Flood { spell, notice: none } }
  if warnings.last()?.spell.last != now - 1 { return Flood { spell, notice: 0 } }
  edit warning = warnings[warnings.size - 1]
  warning.is_notice = true
  Flood { spell, notice: now - warning.spell.first, stayed_lit: warning.stayed_lit }
}
