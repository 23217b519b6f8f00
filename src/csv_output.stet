// The exact numbers of a run, as CSV with a row for each tick.
import csv
import ./exhibit { Exhibit }
import ./keeper { Keeper }
import ./river { River }
import ./script { Script }
import ./visit { tick_with_orders }

// Runs the script, and passes each row to `write` as it's made.
pub fn run<E>(river: River, script: Script, write: fn([u8]) fails E) {
  write(header(river))
  var exhibit = Exhibit(river), keeper = Keeper(script.orders), row = ""
  script.play((tick, edit actions) => {
    tick_with_orders(edit exhibit, edit keeper, edit actions)
    row.clear()
    add_row(edit row, tick, river, exhibit)
    write(row)
  })
}

fn header(river: River) -> Text {
  var writer = csv.Writer.for_programs(',', :lf)
  writer.write_cell("tick")
  for place in river.places { writer.write_cell("{place.name} level") }
  for id in river.gated { writer.write_cell("{river.gate(id).name} opening") }
  for village in river.villages { writer.write_cell("{river.places[village.place].name} lamp") }
  for total in ["poured", "stored", "traveling", "drained"] { writer.write_cell(total) }
  writer.end_row()
  writer.take_text()
}

fn add_row(edit row: Text, tick: Size, river: River, exhibit: Exhibit) {
  water = exhibit.water
  row.add("{tick}")
  for level in water.levels { row.add(",{level}") }
  for id in river.gated { row.add(",{water.inlet(id).opening}") }
  for village in 0..river.villages.size { row.add(",{Int(exhibit.controller.is_lit(village))}") }
  row.add(",{water.poured},{water.stored()},{water.traveling()},{water.drained}\n")
}
