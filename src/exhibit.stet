// The table as it runs: the real water, and the controller that watches it through the gauges.
import ./controller { Controller, has_stalled }
import ./forecast { after_tick }
import ./gauges { Reading }
import ./laws
import ./river { River }
import ./script { Actions, Rain, Turn }
import ./water { Water }

pub type Exhibit {
  pub readonly water: Water,
  pub readonly controller: Controller,
  readings: List<Reading>,  // kept only to reuse its memory
}
  claim @water.fits(@controller.river)

  // A channel holds one batch of water for each tick of its delay.
  claim every id, channel in @controller.river.channels {
    @water.in_transit(id).size == channel.delay
  }

  // The controller knows how each gauged gate stands.
  claim every id, inlet in @water.inlets() {
    if @controller.river.gauges.has(:gate(id)) { @controller.estimate.inlets().get(id) == inlet }
  }

pub fn Exhibit.new(river: River) -> Exhibit {
  claim result.water.poured == 0 and result.water == Water(river)
  claim identical(result.controller.river, river) and result.controller.estimate == result.water

  readings = gauges.blank_readings(river.gauges)
  Exhibit { water: Water(river), controller: Controller(river), readings }
}

pub fn Exhibit.tick(edit self, actions: Actions) {
  claim identical(@controller.river, old @controller.river)
  claim laws.channels_advanced(@controller.river, old @water, @water)

  // Whatever visitors do with the handles, no gate moves faster than its speed.
  claim every id, channel in @controller.river.channels {
    (Int(@water.inlet(id).opening) - (old @water).inlet(id).opening).abs()
      <= (channel.gate?.speed else 0)
  }

  // Nor does a gate move at all while it's jammed.
  claim every id in 0..@controller.river.channels.size {
    if actions.jammed.get(id) == true { @water.inlet(id).opening == (old @water).inlet(id).opening }
  }

  // The real water flows once, and then only the visitors change it. The controller never does.
  claim after_tick(old @controller.river, old @water, actions.jammed) is some(flowed)
    and has_acted(actions, flowed, @water)

  // What counts as poured in is exactly the visitors' rain.
  claim @water.poured == old @water.poured + actions.rains.sum(rain => rain.amount)

  // The controller's estimate is its last one, flowed a tick, and then set to the real value at
  // each gauge and nowhere else. In that tick, each gauged gate has its real opening.
  claim after_tick(old @controller.river, old @controller.estimate, @controller.stalled)
      is some(expected)
    and gauges.is_estimate(@controller.river.gauges, expected, @water, @controller.estimate)
    and every id, inlet in expected.inlets() {
      if @controller.river.gauges.has(:gate(id)) { inlet.opening == @water.inlet(id).opening }
    }

  // It learns of a jam only from the gate's own gauge.
  claim every id, channel in @controller.river.channels {
    is_seen_stalled = @controller.river.gauges.has(:gate(id))
      and has_stalled(channel, (old @controller.estimate).inlet(id), @water.inlet(id))
    @controller.stalled[id] == is_seen_stalled
  }

  // A village with a gauge of its own is never under water with its lamp dark.
  claim every index, village in @controller.river.villages {
    if @controller.river.gauges.has(:level(village.place))
        and @water.levels[village.place] > village.bank {
      @controller.is_lit(index)
    }
  }

  // The whole tick makes no copy of the river but the controller's.
  claim Controller.tick.calls.size == 1 and Water.copy_from.calls.size <= 1
  claim never allocates

  river = @controller.river
  @water.flow(river, actions.jammed)
  act(edit @water, actions)

  gauges.read_all(river.gauges, @water, edit @readings)
  @controller.tick(@readings)

  // A forecast begins with the present, so it includes any flood that a gauge shows.
  prove every village in river.villages {
    if river.gauges.has(:level(village.place)) and @water.levels[village.place] > village.bank {
      forecast.floods_after(river, @controller.estimate, village, 0)
    }
  }
}

fn act(edit water: Water, actions: Actions) {
  claim has_acted(actions, old water, water)
  claim water.poured == old water.poured + actions.rains.sum(rain => rain.amount)

  for index, rain in actions.rains {
    invariant has_rained(actions.rains[..index], old water, water)

    water.pour(rain.tray, rain.amount)
  }

  for index, turn in actions.turns {
    invariant has_turned(actions.turns[..index], old water, water)
      and water.carries_the_same(old water)

    water.turn_handle(turn.channel, turn.handle)
  }
}

pub spec fn has_acted(actions: Actions, before: Water, after: Water) -> Bool {
  after.carries_the_same(before)
    and has_rained(actions.rains, before, after)
    and has_turned(actions.turns, before, after)
}

// Each place gains just the rain that fell on it.
pub spec fn has_rained(rains: [Rain], before: Water, after: Water) -> Bool {
  after.levels.size == before.levels.size and every place, level in after.levels {
    level
      == before.levels[place]
        + rains.sum(rain => if rain.tray == place { Int(rain.amount) } else { 0 })
  }
}

// A turn sets a handle, and doesn't move its gate.
spec fn has_turned(turns: [Turn], before: Water, after: Water) -> Bool {
  after.inlets().size == before.inlets().size and every channel, inlet in after.inlets() {
    was = before.inlets()[channel]
    inlet.opening == was.opening and inlet.handle == handle_after(turns, channel, was.handle)
  }
}

// The last turn of a handle wins.
pub spec fn handle_after(turns: [Turn], channel: Int, handle: u32) -> u32 {
  claim result == handle or turns.any(turn => turn.channel == channel)

  last = turns.last() else return handle
  if last.channel == channel {
    last.handle
  } else {
    handle_after(turns[..turns.size - 1], channel, handle)
  }
}
