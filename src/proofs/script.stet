// Why a Playhead, which only looks at each event once, agrees with the whole script.
part of script

spec fn shortened(shower: Shower) -> Shower {
  Shower { ..shower, ticks_left: u32(max(shower.ticks_left - 1, 0)) }
}

// The first tick after all of a gate's jams, or 0 if it has none.
spec fn jam_end(events: [Event], channel: Int) -> Int {
  claim result >= 0

  event = events.last() else return 0
  earlier = jam_end(events[..events.size - 1], channel)
  :jam(gate, ticks) = event.change else return earlier
  if gate == channel { max(earlier, event.tick + ticks) } else { earlier }
}

spec fn are_jam_ends(ends: [Size], events: [Event]) -> Bool {
  every channel: ChannelId { (ends.get(channel) else 0) == jam_end(events, channel) }
}

// Of the jams that have begun, only the one that ends last matters.
proof fn latest_end_decides(events: [Event], channel: Int, tick: Int) {
  require tick >= 0, every event in events { event.tick <= tick }
  claim is_jammed_at(events, channel, tick) == (tick < jam_end(events, channel))

  if not events.is_empty() { latest_end_decides(events[..events.size - 1], channel, tick) }
}

proof fn no_turns_left(events: [Event], tick: Int) {
  require every event in events { event.tick < tick }
  claim turns_at(events, tick).is_empty()
}

proof fn future_is_ignored(events: [Event], next: Int, tick: Int) {
  require 0 <= next <= events.size, every index in next..events.size { events[index].tick > tick }
  claim showers_at(events, tick) == showers_at(events[..next], tick)
  claim turns_at(events, tick) == turns_at(events[..next], tick)

  if next < events.size { future_is_ignored(events[..events.size - 1], next, tick) }
}

proof fn one_tick_on(events: [Event], tick: Int) {
  require every event in events { event.tick <= tick }
  claim showers_at(events, tick + 1)
    == showers_at(events, tick)
      .map(shower => shortened(shower))
      .filter(shower => shower.ticks_left > 0)

  if not events.is_empty() { one_tick_on(events[..events.size - 1], tick) }
}
