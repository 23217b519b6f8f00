// The first visit in README.md runs as it's shown.
import server/scenarios
import ../main { run_for_report }

const readme: Str = embed "../../README.md"
const river: Str = embed "../../examples/small.river"
const visit: Str = embed "../../examples/small.script"

test "README.md shows the small river, its script and their report in full" with scenarios {
  for shown in [river, visit, run_for_report(river, visit).stdout] {
    expect readme.contains("```text\n{shown}```")
  }
}

test "opening the small river's sluice a tick sooner saves Town" with scenarios {
  expect run_for_report(river, visit.replace("at 7", "at 6")).stdout.contains("Town was saved:")
}
