// The promises about a whole visit, which is what visitors do in each tick. Nothing calls the
// functions in this file. Each runs the real exhibit, and is proved to return true for every river
// and whatever visitors do. Their helpers are in proofs/promises.stet.
part proofs/promises

import ./baseline { Baseline }
import ./exhibit { Exhibit, has_acted }
import ./forecast { after_tick, floods_after, left_alone }
import ./gauges { Reading, is_estimate, is_true_reading }
import ./keeper { Keeper, same_turns }
import ./laws
import ./real_run { RealRun }
import ./river { ChannelId, Gauge, River }
import ./routes
import ./script { Actions, Order }
import ./toll { Toll }
import ./verdicts
import ./visit { tick_with_orders }
import ./water { Water }

// The water that has just entered a channel is the batch that leaves it exactly `delay` ticks
// later.
pub fn takes_its_delay(edit exhibit: Exhibit, id: ChannelId, visit: [Actions]) -> ProofOnly<Bool> {
  require id < exhibit.controller.river.channels.size
  require visit.size == exhibit.controller.river.channels[id].delay - 1
  claim result

  spec entered = exhibit.water.just_entered(id)
  for ticks, actions in visit {
    invariant exhibit.water.in_transit(id).get(visit.size - ticks) == entered

    exhibit.tick(actions)
  }

  proof_only(exhibit.water.next_to_leave(id) == entered)
}

// The forecast never peeks, and nor do the orders. Two visits with the same orders, or with none,
// light the same lamps and get the same turns from those orders for as long as their gauges have
// shown the same. That's so however else they differ: in rain that has yet to fall, or in rain and
// gates that no gauge has seen.
pub fn never_peeks(
  river: River,
  orders: [Order],
  visit: [Actions],
  other_visit: [Actions],
) -> Bool {
  claim result

  var one = Exhibit(river), other = Exhibit(river)
  var one_keeper = Keeper(orders), other_keeper = Keeper(orders)
  for tick in 0..min(visit.size, other_visit.size) {
    // The lamps go by the estimate alone, and the two estimates never part.
    invariant one.controller.estimate == other.controller.estimate

    // The orders go by the estimate alone, so both keepers have judged every tick alike.
    invariant every index in 0..orders.size {
      one_keeper.streaks[index].history == other_keeper.streaks[index].history
    }

    spec before = one.controller.estimate
    var actions = copy visit[tick], other_actions = copy other_visit[tick]
    tick_with_orders(edit one, edit one_keeper, edit actions)
    tick_with_orders(edit other, edit other_keeper, edit other_actions)
    shown = readings(one)
    if shown != readings(other) { return true }

    // Both estimates are made from the same one, and the same readings.
    proof same_at_gauges(river.gauges, shown, one.water, other.water)
    prove one.controller.stalled == other.controller.stalled
    spec expected = after_tick(river, before, one.controller.stalled) else before
    proof same_estimate(
      river, expected, one.water, other.water, one.controller.estimate, other.controller.estimate,
    )
    for village in 0..river.villages.size {
      if one.controller.is_lit(village) != other.controller.is_lit(village) { return false }
    }

    proof same_turns(orders, one_keeper.streaks, other_keeper.streaks)
    if one_keeper.due != other_keeper.due { return false }
  }

  true
}

// If there's a gauge on every tray and gate that visitors use, no flood is missed and no alarm is
// false. A lamp is lit exactly when the real river, left alone, would flood its village in range.
// That holds for the whole visit, whichever gates are jammed.
pub fn foresees_floods(river: River, visit: [Actions], village: Size) -> Bool {
  require village < river.villages.size
  require visit.all(actions => is_gauged(river, actions))
  claim result

  var exhibit = Exhibit(river)
  for actions in visit {
    invariant is_in_step(exhibit)

    tick_in_step(edit exhibit, actions)
  }

  var future = copy exhibit.water, will_flood = future.floods(river.villages[village])
  for ticks in 0..Int(river.horizon) {
    invariant left_alone(river, exhibit.water, ticks) == future
    invariant will_flood == any past in 0..=ticks {
      floods_after(river, exhibit.water, river.villages[village], past)
    }

    future.flow(river)
    prove left_alone(river, exhibit.water, ticks + 1) == future
    if future.floods(river.villages[village]) { will_flood = true }
  }

  exhibit.controller.is_lit(village) == will_flood
}

// The figures with no gate turned are just what a real run gives, with the same rain and jams and
// no turns. The second table needs no jams, since a gate that nobody turns has nowhere to go.
pub fn baseline_is_the_rain_alone(river: River, visit: [Actions], village: Size) -> Bool {
  require village < river.villages.size
  claim result

  var baseline = Baseline(river), real = RealRun(river, [])
  for actions in visit {
    invariant real.keeper.orders.is_empty()
    invariant baseline.water == real.exhibit.water
    invariant baseline.tolls.get(village) == real.tolls[village]
    invariant every id, inlet in baseline.water.inlets() { inlet.is_idle(river.channels[id]) }

    spec before = baseline.water
    baseline.tick(river, actions.rains)
    var no_turns = Actions { rains: copy actions.rains, jammed: copy actions.jammed }
    real.tick(edit no_turns)
    prove no_turns.turns.is_empty()
    proof water.idle_jams_change_nothing(river, before, actions.jammed, [])
    proof water.equal_by_parts(baseline.water, real.exhibit.water)
  }

  baseline.tolls[village] == real.tolls[village]
}

// A village that's called saved never floods if the run goes on with no more rain or turns, for
// however long, and whichever gates are jammed in each of those ticks.
pub fn saved_stays_dry(
  river: River,
  orders: [Order],
  visit: [Actions],
  baseline: [Toll],
  village: Size,
  later_jams: [List<Bool>],
) -> Bool {
  require village < river.villages.size
  claim result

  var real = RealRun(river, orders)
  spec watched = river.villages[village]
  for scripted in visit {
    invariant real.tolls[village].flooded_ticks > 0
      or real.exhibit.water.levels[watched.place] <= watched.bank

    var actions = copy scripted
    real.tick(edit actions)
  }

  if verdicts.judge_all(real, baseline)[village] != :saved { return true }

  var future = copy real.exhibit.water
  spec coming = routes.water_coming(river, future)
  for jammed in later_jams {
    // No water finds a new route, so the village never rises.
    invariant routes.is_confined_to(coming, river, future) and not coming[watched.place]
    invariant future.levels[watched.place] <= watched.bank

    spec before = future
    future.flow(river, jammed)
    proof routes.stays_confined(coming, river, jammed, before, future)
    if future.floods(river.villages[village]) { return false }
  }

  true
}
