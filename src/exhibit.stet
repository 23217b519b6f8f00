// The table as it runs: the real water, and the controller that watches it through the gauges.
import ./controller { Controller }
import ./gauges { Reading }
import ./river { River }
import ./script { Actions }
import ./water { Water }

pub type Exhibit {
  pub readonly water: Water,
  pub readonly controller: Controller,
  readings: List<Reading> = [],  // kept only to reuse its memory
}

pub fn Exhibit.new(river: River) -> Exhibit {
  claim result.water.poured == 0

  Exhibit { water: Water(river), controller: Controller(river) }
}

pub fn Exhibit.tick(edit self, river: River, actions: Actions) {
  // What counts as poured in is exactly the visitors' rain.
  claim @water.poured == old @water.poured + actions.rains.sum(rain => rain.amount)

  @water.flow(river)
  for rain in actions.rains { @water.pour(rain.tray, rain.amount) }
  for turn in actions.turns { @water.turn_handle(turn.channel, turn.handle) }

  @readings.clear()
  for gauge in river.gauges { @readings.push(gauges.read(gauge, @water)) }
  @controller.tick(river, @readings)
}
