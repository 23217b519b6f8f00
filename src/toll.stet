// What a run cost a village. The real run and the baseline each keep one for every village.
import ./river { River }
import ./water { Amount, Water }

// For how long a village was flooded, and its highest level.
pub data Toll { flooded_ticks: Size = 0, peak: Amount = 0 }

// Counts the next tick.
pub fn Toll.record(edit self, level: Amount, is_flooded: Bool) {
  if is_flooded { @flooded_ticks += 1 }
  @peak = max(@peak, level)
}

// Whether each village's toll has counted just one more tick, which left the water like this.
pub spec fn have_counted(river: River, water: Water, before: [Toll], after: [Toll]) -> Bool {
  after.size == before.size and every index, village in river.villages {
    water.levels.get(village.place) is some(level)
      and before.get(index) is some(was)
      and after[index].flooded_ticks == was.flooded_ticks + Int(level > village.bank)
      and after[index].peak == max(was.peak, level)
  }
}
