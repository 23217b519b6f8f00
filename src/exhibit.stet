// The table as it runs.
import ./river { River }
import ./script { Actions }
import ./water { Water }

pub type Exhibit { pub readonly water: Water }

pub fn Exhibit.new(river: River) -> Exhibit {
  claim result.water.poured == 0

  Exhibit { water: Water(river) }
}

pub fn Exhibit.tick(edit self, river: River, actions: Actions) {
  // What counts as poured in is exactly the visitors' rain.
  claim @water.poured == old @water.poured + actions.rains.sum(rain => rain.amount)

  @water.flow(river)
  for rain in actions.rains { @water.pour(rain.tray, rain.amount) }
  for turn in actions.turns { @water.turn_handle(turn.channel, turn.handle) }
}
