// Runs a copy of the river ahead, with no more rain and nobody at the gates, to see who will flood.
import ./river { River, Village }
import ./water { Water }

pub type Forecast {
  ahead: Water,  // the copy, at the horizon

  // For each village, the ticks until its last forecast flood is over, or 0 if there's none.
  danger_left: List<Size>,
}

// The river after it has been left alone for some ticks. It's none only if a tick would panic.
pub spec fn left_alone(river: River, start: Water, ticks: Int) -> Water? {
  if ticks <= 0 { start } else { after_tick(river, try left_alone(river, start, ticks - 1)) }
}

pub fn after_tick(river: River, take water: Water, jammed: [Bool] = []) -> Water? {
  water.flow(river, jammed)
  water
}

pub spec fn floods_after(river: River, start: Water, village: Village, ticks: Int) -> Bool {
  left_alone(river, start, ticks) is some(water)
    and water.levels.get(village.place) is some(level)
    and level > village.bank
}

// Whether a village's last flood before `limit` is over after exactly `left` ticks.
spec fn is_danger_left(
  river: River,
  start: Water,
  village: Village,
  limit: Int,
  left: Int,
) -> Bool {
  0 <= left <= limit
    and (left == 0 or floods_after(river, start, village, left - 1))
    and every ticks in left..limit { not floods_after(river, start, village, ticks) }
}

// Whether this is the right forecast for a river that's now in the state `start`.
pub spec fn Forecast.is_of(self, river: River, start: Water) -> Bool {
  left_alone(river, start, river.horizon) == @ahead
    and @danger_left.size == river.villages.size
    and every index, left in @danger_left {
      is_danger_left(river, start, river.villages[index], river.horizon + 1, left)
    }
}

pub fn Forecast.new(river: River, start: Water) -> Forecast {
  claim result.is_of(river, start)

  var forecast = Forecast { ahead: start, danger_left: List.filled(river.villages.size, Size(0)) }
  forecast.restart(river, start)
  forecast
}

// `village` is a position in `River.villages`.
pub fn Forecast.threatens(self, village: Size) -> Bool { @danger_left[village] > 0 }

pub fn Forecast.restart(edit self, river: River, start: Water) {
  require @danger_left.size == river.villages.size
  claim @is_of(river, start)

  @ahead.copy_from(start)
  @danger_left.fill(0)
  for ticks in 0..Int(river.horizon) + 1 {
    invariant left_alone(river, start, ticks - 1) == @ahead

    if ticks > 0 { @ahead.flow(river) }
    for index, village in river.villages {
      invariant every other, left in @danger_left {
        is_danger_left(river, start, river.villages[other], ticks + Int(other < index), left)
      }

      if @ahead.floods(village) { @danger_left[index] = ticks + 1 }
    }
  }
}

// Moves the forecast on by a tick, for a river that went from `before` to `now` by flowing alone.
pub fn Forecast.extend(edit self, river: River, before: ProofOnly<Water>, now: ProofOnly<Water>) {
  proved require @is_of(river, before), after_tick(river, before) == now
  claim @is_of(river, now)

  @ahead.flow(river)
  proof one_tick_later(river, before, now, river.horizon)
  prove left_alone(river, now, river.horizon) == @ahead
  for index, village in river.villages {
    invariant every other, left in @danger_left {
      is_danger_left(
        river,
        if other < index { now } else { before },
        river.villages[other],
        river.horizon + 1,
        left,
      )
    }

    prove every ticks in 0..river.horizon + 1 {
      floods_after(river, now, village, ticks) == floods_after(river, before, village, ticks + 1)
    } by {
      one_tick_later(river, before, now, ticks)
    }

    edit left = @danger_left[index]
    left = if @ahead.floods(village) { Int(river.horizon) + 1 } else { max(left - 1, 0) }
  }
}

proof fn one_tick_later(river: River, before: Water, now: Water, ticks: Int) {
  require ticks >= 0, after_tick(river, before) == now
  claim left_alone(river, now, ticks) == left_alone(river, before, ticks + 1)

  if ticks > 0 { one_tick_later(river, before, now, ticks - 1) }
}
