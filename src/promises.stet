// Rules about a whole visit. Nothing calls these functions. Each runs the real exhibit, and is
// proved to return true for every river, every state of it, and whatever visitors do. A visit is
// what they do in each tick.
import ./exhibit { Exhibit }
import ./gauges { Reading }
import ./river { ChannelId, River }
import ./script { Actions }
import ./water

// The water that has just entered a channel is the batch that leaves it exactly `delay` ticks
// later.
pub fn takes_its_delay(edit exhibit: Exhibit, id: ChannelId, visit: [Actions]) -> ProofOnly<Bool> {
  require id < exhibit.controller.river.channels.size
  require visit.size == exhibit.controller.river.channels[id].delay - 1
  claim result

  spec entered = exhibit.water.just_entered(id)
  for ticks, actions in visit {
    invariant identical(exhibit.controller.river, old exhibit.controller.river)
    invariant exhibit.water.in_transit(id).get(visit.size - ticks) == entered

    exhibit.tick(actions)
  }

  proof_only(exhibit.water.next_to_leave(id) == entered)
}

// Two visits light the same lamps for as long as their gauges have shown the same, however else
// they differ: in rain that has yet to fall, or in rain and gates that no gauge has seen.
pub fn never_peeks(river: River, visit: [Actions], other_visit: [Actions]) -> Bool {
  claim result

  var one = Exhibit(river), other = Exhibit(river)
  for tick in 0..min(visit.size, other_visit.size) {
    invariant identical(one.controller.river, river) and identical(other.controller.river, river)
    invariant one.controller.estimate == other.controller.estimate

    one.tick(visit[tick])
    other.tick(other_visit[tick])
    if readings(one) != readings(other) { return true }

    proof water.equal_by_parts(one.controller.estimate, other.controller.estimate)
    for village in 0..river.villages.size {
      if one.controller.is_lit(village) != other.controller.is_lit(village) { return false }
    }
  }

  true
}

fn readings(exhibit: Exhibit) -> List<Reading> {
  var shown = List<Reading>()
  gauges.read_all(exhibit.controller.river.gauges, exhibit.water, edit shown)
  shown
}
