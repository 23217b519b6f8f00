// A second table, which gets a visit's rain and leaves every gate as it started. Lamps move no
// water without orders, so it needs no controller.
import ./river { River }
import ./script { Rain }
import ./water { Water }

pub type Baseline {
  pub readonly water: Water,
  pub readonly flooded_ticks: List<Size>,  // one for each village
}

pub fn Baseline.new(river: River) -> Baseline {
  Baseline { water: Water(river), flooded_ticks: List.filled(river.villages.size, Size(0)) }
}

pub fn Baseline.tick(edit self, river: River, rains: [Rain]) {
  @water.flow(river)
  for rain in rains { @water.pour(rain.tray, rain.amount) }
  for index, village in river.villages {
    if @water.floods(village) { @flooded_ticks[index] += 1 }
  }
}
