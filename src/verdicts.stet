// Judges what turning the gates did for each village, against the baseline.
import ./real_run { RealRun }
import ./routes
import ./toll { Toll }

pub type Verdict =
  | harmed
  | longer_but_shallower
  | shorter_but_deeper
  | helped
  | saved_so_far
  | saved

// Judges each village at the end of a run. Its safety is in doubt while its lamp is lit, or any
// water is still coming to it.
pub fn judge_all(real: RealRun, baseline: [Toll]) -> List<Verdict?> {
  spec exhibit = real.exhibit
  claim result.size == real.histories.size
  claim every index, village in exhibit.controller.river.villages {
    is_in_doubt = exhibit.controller.is_lit(index)
      or routes.water_coming(exhibit.controller.river, exhibit.water)[village.place]
    result[index] == judge(real.tolls[index], baseline[index], is_in_doubt)
  }

  river = real.exhibit.controller.river
  coming = routes.water_coming(river, real.exhibit.water)
  List.filled_by(river.villages.size, index => {
    is_in_doubt = real.exhibit.controller.is_lit(index) or coming[river.villages[index].place]
    judge(real.tolls[index], baseline[index], is_in_doubt)
  })
}

fn judge(toll: Toll, baseline: Toll, is_in_doubt: Bool) -> Verdict? {
  // No harm goes untold, and the gates get no credit that they didn't earn.
  spec is_longer = toll.flooded_ticks > baseline.flooded_ticks
  spec is_shorter = 0 < toll.flooded_ticks < baseline.flooded_ticks
  claim (result == :harmed) == (is_longer and toll.peak >= baseline.peak)
  claim (result == :longer_but_shallower) == (is_longer and toll.peak < baseline.peak)
  claim (result == :shorter_but_deeper) == (is_shorter and toll.peak > baseline.peak)
  claim (result == :helped) == (is_shorter and toll.peak <= baseline.peak)
  claim (result == :saved or result == :saved_so_far)
    == (0 == toll.flooded_ticks < baseline.flooded_ticks)

  // A village isn't called safe while that's in doubt.
  claim if result == :saved { not is_in_doubt }
  claim if result == :saved_so_far { is_in_doubt }

  if toll.flooded_ticks == baseline.flooded_ticks { return none }
  if toll.flooded_ticks > baseline.flooded_ticks {
    return if toll.peak < baseline.peak { :longer_but_shallower } else { :harmed }
  }

  if toll.flooded_ticks > 0 {
    return if toll.peak > baseline.peak { :shorter_but_deeper } else { :helped }
  }

  if is_in_doubt { :saved_so_far } else { :saved }
}
