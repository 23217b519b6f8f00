// A second table, which gets a visit's rain and leaves every gate as it started. Lamps move no
// water without orders, so it needs no controller.
import ./real_run { Toll }
import ./exhibit { has_rained }
import ./forecast { after_tick }
import ./river { River }
import ./script { Rain }
import ./water { Water }

pub type Baseline {
  pub readonly water: Water,
  pub readonly tolls: List<Toll>,  // one for each village
}

pub fn Baseline.new(river: River) -> Baseline {
  Baseline { water: Water(river), tolls: List.filled(river.villages.size, Toll {}) }
}

pub fn Baseline.tick(edit self, river: River, rains: [Rain]) {
  claim after_tick(river, old @water) is some(flowed)
    and has_rained(rains, flowed, @water)
    and @water.carries_the_same(flowed)
    and @water.inlets() == flowed.inlets()
  claim @tolls.size == old @tolls.size and every index, village in river.villages {
    level = @water.levels[village.place]
    (old @tolls).get(index) is some(before)
      and @tolls[index].flooded_ticks == before.flooded_ticks + Int(level > village.bank)
      and @tolls[index].peak == max(before.peak, level)
  }

  @water.flow(river)
  spec flowed = @water
  for index, rain in rains {
    invariant has_rained(rains[..index], flowed, @water)

    @water.pour(rain.tray, rain.amount)
  }

  for index, village in river.villages {
    edit toll = @tolls[index]
    if @water.floods(village) { toll.flooded_ticks += 1 }
    toll.peak = max(toll.peak, @water.levels[village.place])
  }
}
