// The report's lines that compare the real run with the baseline, in which no gate is turned.
import ./notices { describe_ticks }
import ./real_run { RealRun }
import ./river { River }
import ./toll { Toll }
import ./verdicts { Verdict }

// Returns a line for each village whose time under water the gates changed.
pub fn text(river: River, real: RealRun, baseline: [Toll]) -> Text {
  var lines = ""
  for index, judged in verdicts.judge_all(real, baseline) {
    verdict = judged else continue
    (toll, against) = (real.tolls[index], baseline[index])
    lines.add("{river.places[river.villages[index].place].name} {describe(verdict)}: ")
    lines.add("flooded for {describe_ticks(toll.flooded_ticks)}, ")
    lines.add("against {against.flooded_ticks} with no gate turned")
    if verdict is :shorter_but_deeper | :longer_but_shallower {
      lines.add("; peak {toll.peak}, against {against.peak}")
    }

    lines.add("\n")
  }

  if lines.is_empty() { "The gates changed no village's time under water\n" } else { lines }
}

table describe(verdict: Verdict) -> Str {
  :harmed               => "was harmed"
  :longer_but_shallower => "had a longer but shallower flood"
  :shorter_but_deeper   => "had a shorter but deeper flood"
  :helped               => "was helped"
  :saved_so_far         => "was saved so far"
  :saved                => "was saved"
}
