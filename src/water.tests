import ./river { Channel, Gate, Place, Positive }

fn ponds(count: Size, take channels: List<Channel>) -> River {
  River(List.filled_by(count, id => Place { name: "pond{id}", kind: :pond }), channels)
}

// Pours water into the first place, and returns the river some ticks later.
fn after(river: River, amount: Amount, ticks: Int) -> Water {
  var water = Water(river)
  water.pour(0, amount)
  for _ in 0..ticks { water.flow(river) }
  water
}

test "water that enters at tick 1 arrives exactly a delay later" {
  delay = each(1..6)
  river = ponds(2, [Channel { source: 0, outfall: :place(1), delay: u32(delay), width: 9 }])
  expect after(river, 7, 1).traveling() == 7
  expect after(river, 7, delay).levels == [0, 0]
  expect after(river, 7, 1 + delay).levels == [0, 7]
}

test "a channel takes no more than its width, and nothing below its sill" {
  river = ponds(1, [Channel { source: 0, outfall: :sea, delay: 2, width: 4, sill: 10 }])
  early = after(river, 19, 3)
  expect (early.stored(), early.traveling(), early.drained) == (10, 5, 4)
  late = after(river, 19, 50)
  expect (late.stored(), late.traveling(), late.drained) == (10, 0, 9)
}

test "a fork shares by width, and the odd unit goes to the branch that lost most" {
  river = ponds(3, [
    Channel { source: 0, outfall: :place(1), delay: 1, width: 10 },
    Channel { source: 0, outfall: :place(2), delay: 1, width: 20 },
  ])

  expect after(river, 9, 2).levels == [0, 3, 6]
  expect after(river, 10, 2).levels == [0, 3, 7]
  expect after(river, 100, 2).levels == [40, 10, 20]
}

test "the highest sill takes its water first" {
  river = ponds(3, [
    Channel { source: 0, outfall: :place(1), delay: 1, width: 4 },
    Channel { source: 0, outfall: :place(2), delay: 1, width: 9, sill: 10 },
  ])

  expect after(river, 13, 2).levels == [2, 4, 3]
}

test "the widest channels share without overflow" {
  wide = Channel { source: 0, outfall: :place(1), delay: 1, width: u32.max_value() }
  river = ponds(3, [wide, Channel { ..wide, outfall: :place(2) }])
  expect after(river, 8_000_000_001, 2).levels == [0, 4_000_000_001, 4_000_000_000]
}

// The plain model's forks are small. These have any number of branches, of any width, many alike.
test "a fork of any size divides as sorting its fractions would" (
  drawn: List<(Positive, u8)>,
  fill: u32,
) {
  widths = drawn.flat_map(((width, copies)) => List.filled(Int(copies) % 3 + 1, width))
  room = widths.sum(width => Int(width))
  amount = Int(i128(room) * fill / u32.max_value())
  exact = widths.map(width => i128(amount) * width)
  var shares = exact.map(product => Int(product / room))
  ranked = List.filled_by(widths.size, at => at).sorted_by(at => -Int(exact[at] % room))
  for at in ranked[..amount - shares.sum()] { shares[at] += 1 }

  channels = List.filled_by(widths.size, at => {
    Channel { source: 0, outfall: :place(at + 1), delay: 1, width: widths[at] }
  })

  expect after(ponds(widths.size + 1, channels.reversed()), amount, 2).levels[1..] == shares
}

test "a gate creeps toward its handle, and can turn back" {
  gate = Gate { name: "sluice", speed: 3 }
  river = ponds(1, [Channel { source: 0, outfall: :sea, delay: 1, width: 8, gate }])
  var water = after(river, 100, 0), levels = List<Int>()
  for handle in [8, 8, 8, 8, 1, 1, 1] {
    water.turn_handle(0, u32(handle))
    water.flow(river)
    levels.push(water.levels[0])
  }

  expect levels == [97, 91, 83, 75, 70, 68, 67]
}

test "a jammed gate lets water through as it stands, and then goes to its latest handle" {
  gate = Gate { name: "sluice", speed: 3 }
  river = ponds(1, [Channel { source: 0, outfall: :sea, delay: 1, width: 8, gate }])
  var water = after(river, 100, 0), levels = List<Int>()
  for (handle, is_jammed) in [(8, false), (8, true), (1, true), (1, false)] {
    water.turn_handle(0, u32(handle))
    water.flow(river, [is_jammed])
    levels.push(water.levels[0])
  }

  expect levels == [97, 94, 91, 90]
}

test "a jam holds only its own gate" {
  channel = Channel { source: 0, outfall: :sea, delay: 1, width: 8, gate: Gate { name: "sluice" } }
  river = ponds(1, List.filled(3, channel))
  var water = Water(river)
  for id in 0..3 { water.turn_handle(id, 8) }
  water.flow(river, [false, true])
  expect List.filled_by(3, id => water.inlet(id).opening) == [1, 0, 1]
}
