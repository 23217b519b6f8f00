// Why a Playhead, which only looks at each event once, agrees with the whole script.
part of script

spec fn shortened(shower: Shower) -> Shower {
  Shower { ..shower, ticks_left: u32(max(shower.ticks_left - 1, 0)) }
}

proof fn no_turns_left(events: [Event], tick: Int) {
  require every event in events { event.tick < tick }
  claim turns_at(events, tick).is_empty()
}

proof fn future_is_ignored(events: [Event], next: Int, tick: Int) {
  require 0 <= next <= events.size, every index in next..events.size { events[index].tick > tick }
  claim showers_at(events, tick) == showers_at(events[..next], tick)
  claim turns_at(events, tick) == turns_at(events[..next], tick)

  if next < events.size { future_is_ignored(events[..events.size - 1], next, tick) }
}

proof fn one_tick_on(events: [Event], tick: Int) {
  require every event in events { event.tick <= tick }
  claim showers_at(events, tick + 1)
    == showers_at(events, tick)
      .map(shower => shortened(shower))
      .filter(shower => shower.ticks_left > 0)

  if not events.is_empty() { one_tick_on(events[..events.size - 1], tick) }
}
