// The baseline is the run "with no gate turned": a second table, which gets a visit's rain and
// leaves every gate as it started. Lamps move no water without orders, so it needs no controller.
import ./exhibit { has_rained }
import ./forecast { after_tick }
import ./river { River }
import ./script { Rain, Script }
import ./toll { Toll, have_counted }
import ./water { Water }

pub type Baseline {
  pub readonly water: Water,
  pub readonly tolls: List<Toll>,  // one for each village
}

// Runs the script's rain alone, and returns each village's toll.
pub fn run(river: River, script: Script) -> List<Toll> {
  var baseline = Baseline(river)
  script.play((_, actions) => baseline.tick(river, actions.rains))
  baseline.tolls
}

pub fn Baseline.new(river: River) -> Baseline {
  Baseline { water: Water(river), tolls: List.filled(river.villages.size, Toll {}) }
}

pub fn Baseline.tick(edit self, river: River, rains: [Rain]) {
  claim after_tick(river, old @water) is some(flowed)
    and has_rained(rains, flowed, @water)
    and @water.carries_the_same(flowed)
    and @water.inlets() == flowed.inlets()
  claim have_counted(river, @water, old @tolls, @tolls)

  @water.flow(river)
  spec flowed = @water
  for index, rain in rains {
    invariant has_rained(rains[..index], flowed, @water)

    @water.pour(rain.tray, rain.amount)
  }

  for index, village in river.villages {
    @tolls[index].record(@water.levels[village.place], @water.floods(village))
  }
}
