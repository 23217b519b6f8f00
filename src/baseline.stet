// A second table, which gets a visit's rain and leaves every gate as it started. Lamps move no
// water without orders, so it needs no controller.
import ./exhibit { has_rained }
import ./forecast { after_tick }
import ./river { River }
import ./script { Rain }
import ./water { Water }

pub type Baseline {
  pub readonly water: Water,
  pub readonly flooded_ticks: List<Size>,  // one for each village
}

pub fn Baseline.new(river: River) -> Baseline {
  Baseline { water: Water(river), flooded_ticks: List.filled(river.villages.size, Size(0)) }
}

pub fn Baseline.tick(edit self, river: River, rains: [Rain]) {
  claim after_tick(river, old @water) is some(flowed)
    and has_rained(rains, flowed, @water)
    and @water.carries_the_same(flowed)
    and @water.inlets() == flowed.inlets()
  claim @flooded_ticks.size == old @flooded_ticks.size and every index, village in river.villages {
    @flooded_ticks.get(index) == (old @flooded_ticks).get(index)
      .map(ticks => ticks + Int(@water.levels[village.place] > village.bank))
  }

  @water.flow(river)
  spec flowed = @water
  for index, rain in rains {
    invariant has_rained(rains[..index], flowed, @water)

    @water.pour(rain.tray, rain.amount)
  }

  for index, village in river.villages {
    if @water.floods(village) { @flooded_ticks[index] += 1 }
  }
}
