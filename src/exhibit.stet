// The table as it runs: the real water, and the controller that watches it through the gauges.
import ./controller { Controller }
import ./forecast { after_tick }
import ./gauges { Reading }
import ./laws
import ./river { River }
import ./script { Actions }
import ./water { Water }

pub type Exhibit {
  pub readonly water: Water,
  pub readonly controller: Controller,
  readings: List<Reading> = [],  // kept only to reuse its memory
}
  claim @water.fits(@controller.river)

  // A channel holds one batch of water for each tick of its delay.
  claim every id, channel in @controller.river.channels {
    @water.in_transit(id).size == channel.delay
  }

pub fn Exhibit.new(river: River) -> Exhibit {
  claim result.water.poured == 0 and result.water == Water(river)
  claim identical(result.controller.river, river) and result.controller.estimate == result.water

  Exhibit { water: Water(river), controller: Controller(river) }
}

pub fn Exhibit.tick(edit self, actions: Actions) {
  claim identical(@controller.river, old @controller.river)
  claim laws.channels_advanced(@controller.river, old @water, @water)

  // What counts as poured in is exactly the visitors' rain.
  claim @water.poured == old @water.poured + actions.rains.sum(rain => rain.amount)

  // The controller's estimate is its last one, flowed a tick, and then set to the real value at
  // each gauge and nowhere else.
  claim after_tick(@controller.river, old @controller.estimate) is some(expected)
    and gauges.is_estimate(@controller.river.gauges, expected, @water, @controller.estimate)

  // A village with a gauge of its own is never under water with its lamp dark.
  claim every index, village in @controller.river.villages {
    if @controller.river.gauges.has(:level(village.place))
        and @water.levels[village.place] > village.bank {
      @controller.is_lit(index)
    }
  }

  river = @controller.river
  @water.flow(river)
  for rain in actions.rains { @water.pour(rain.tray, rain.amount) }
  for turn in actions.turns { @water.turn_handle(turn.channel, turn.handle) }

  gauges.read_all(river.gauges, @water, edit @readings)
  @controller.tick(@readings)

  // A forecast begins with the present, so it includes any flood that a gauge shows.
  prove every village in river.villages {
    if river.gauges.has(:level(village.place)) and @water.levels[village.place] > village.bank {
      forecast.floods_after(river, @controller.estimate, village, 0)
    }
  }
}
