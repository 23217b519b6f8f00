// Rules about a whole visit. Nothing calls these functions. Each runs the real exhibit, and is
// proved to return true for every river, every state of it, and whatever visitors do. A visit is
// what they do in each tick.
import ./exhibit { Exhibit }
import ./river { ChannelId }
import ./script { Actions }

// The water that has just entered a channel is the batch that leaves it exactly `delay` ticks
// later.
pub fn takes_its_delay(edit exhibit: Exhibit, id: ChannelId, visit: [Actions]) -> ProofOnly<Bool> {
  require id < exhibit.controller.river.channels.size
  require visit.size == exhibit.controller.river.channels[id].delay - 1
  claim result

  spec entered = exhibit.water.just_entered(id)
  for ticks, actions in visit {
    invariant identical(exhibit.controller.river, old exhibit.controller.river)
    invariant exhibit.water.in_transit(id).get(visit.size - ticks) == entered

    exhibit.tick(actions)
  }

  proof_only(exhibit.water.next_to_leave(id) == entered)
}
