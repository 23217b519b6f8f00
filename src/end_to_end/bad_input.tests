// Files that are missing, mistaken or damaged, and numbers at their limits.
import server/scenarios { run_command, write_file }
import ../csv_output
import ../main { on_new_machine, refusal, run_for_csv }
import ../report
import ../river_file
import ../rivers { brook }
import ../script

test "bad input is refused, with its place" with scenarios {
  on_new_machine(() => {
    write_file("brook", brook)
    write_file("binary", [u8(255)])
    write_file("twins", "pond A\npond A")
    expect run_command("gone -") == refusal(2, "\"gone\": no such file or folder")
    expect run_command("brook binary") == refusal(1, "the script isn't UTF-8 text")
    expect run_command("twins -") == refusal(1, "river, line 2: the name 'A' is taken")
    expect run_command("brook -", input: "run 3\n\nat 1 rain Town 2")
      == refusal(1, "script, line 3: no tray is named 'Town'")
    expect run_command("brook -") == refusal(1, "the script needs a line such as 'run 60'")
  })
}

test "a script that can't be read is refused, by its name" with scenarios {
  on_new_machine(() => {
    write_file("river", "tray Hills\nforecast 0\n")
    expect run_command("river gone.script") == refusal(2, "\"gone.script\": no such file or folder")
  })
}

test "a channel that runs uphill is refused, with its line" with scenarios {
  river = "tray Hills\npond Beel\n\nchannel Beel to Hills delay 1 width 4\nforecast 2\n"
  message = "river, line 4: water runs downhill, so a channel must lead to a place listed later"
  expect run_for_csv(river, "run 3\n") == refusal(1, message)
}

test "too much rain to count is refused, even with no channel to carry it" with scenarios {
  visit = "run 4294967295\nat 1 rain Hills 4294967295 for 4294967295\n"
  expect run_for_csv("tray Hills\nforecast 0\n", visit)
    == refusal(1, "this run could have too much water to count")
}

test "damaged files are refused or run, and never panic" (position: u16, new_byte: u8?) {
  orders = "when Town lit for 2 gate Drain 3\nwhen Hills below 5 gate Drain 1"
  events = "at 1 rain Hills 10 for 2\nat 4 gate Drain 4\nat 5 jam Drain for 2"
  var bytes = concat([brook, "|run 9\n{events}\n{orders}"])
  index = Int(position) % bytes.size
  if new_byte is some(byte) { bytes[index] = byte } else { _ = bytes.remove(index) }
  text = bytes.utf8_lossy()
  (river_text, script_text) = text.cut('|')
  river = river_file.parse(river_text) catch _ { return }
  visit = script.parse(script_text else "", river) catch _ { return }
  var rows = 0
  csv_output.run(river, visit, _ => { rows += 1 })
  expect rows == 1 + visit.ticks
  expect report.run(river, visit).ends_with("drained away\n")
}

// The proofs say nothing of a run that panics, and the plain model only has small numbers.
test "the smallest and largest numbers run to the end, with the water accounted for" {
  most = Int(u32.max_value())
  (width, sill, speed) = (each(1, most), each(0, most), each(1, most))
  (bank, rain, gauge) = (each(0, most), each(1, most), each("Hills", "Town"))
  river = river_file.parse("""
    tray Hills
    village Town bank {bank}
    channel Hills to Town delay 1 width {most}
    channel Hills to Town delay 2 width {width} sill {sill} gate Sluice speed {speed}
    channel Town to sea delay 1 width {width}
    gauge {gauge}
    gauge Sluice
    forecast 4
    """)

  showers = "at 1 rain Hills {rain} for 3\nat 2 rain Hills {rain} for {most}"
  visit = script.parse("run 8\n{showers}\nat 1 gate Sluice {width}\nat 5 gate Sluice 0", river)
  var last_row = ""
  csv_output.run(river, visit, row => { last_row = row.utf8_lossy() })
  numbers = last_row.trim().split(',').map(cell => cell.to_int() else panic("a cell is a number"))
  [tick, .., poured, stored, traveling, drained] = numbers else panic("a row ends with the totals")
  expect tick == 8 and poured == 10 * rain and poured == stored + traveling + drained
  expect report.run(river, visit).ends_with(
    "{poured} poured in = {stored} stored + {traveling} traveling + {drained} drained away\n"
  )
}
