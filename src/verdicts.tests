import ./model { World }
import ./river_file
import ./script

// Generated gates seldom save a village, so this judges every tick as if they had.
test "whenever a run ends, a dry village is saved just if the plain model finds it safe" (
  world: World,
) {
  river = river_file.parse(world.river_text())
  visit = script.parse(world.script_text(), river)
  is_safe = world.expected_safety()
  var real = RealRun(river, visit.orders)
  visit.play((tick, edit actions) => {
    real.tick(edit actions)
    for village, found in judge_all(real, [Toll { flooded_ticks: 1, peak: 99 }; 2]) {
      if real.tolls[village].flooded_ticks > 0 { continue }
      expect found == if is_safe[tick - 1][village] { Verdict.saved } else { :saved_so_far }
    }
  })
}
