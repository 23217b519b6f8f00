// The fixed parts of the table, as staff built them. All that changes is in `Water`, so the real
// river and every copy of it share one River.
import ./laws

// Positions in `River.places` and `River.channels`.
pub type PlaceId = Size
pub type ChannelId = Size

pub type Positive = u32 where it >= 1

// Rain falls only on trays, and only villages flood. Otherwise all places behave alike.
pub type Kind = tray | pond | village(bank: u32)
pub data Place { name: Text, kind: Kind }

pub type Outfall = place(PlaceId) | sea

// A gate narrows its channel. Its opening changes by at most `speed` in a tick.
pub data Gate { name: Text, speed: Positive = 1, first_opening: u32 = 0 }

pub data Channel {
  source: PlaceId,
  outfall: Outfall,
  delay: Positive,  // the ticks that water takes from end to end
  width: Positive,  // the most units that can enter in a tick
  sill: u32 = 0,    // only the water above this level can enter
  gate: Gate? = none,
}

// What a tick needs to know about a channel, packed to be read in order.
//
// A fork is the channels that leave one place at the same sill, and so share the water above it.
// They're next to each other, in the order that they win ties, and the first has their count in
// `fork_size`. The others have 0.
pub data Outlet {
  channel: ChannelId,
  source: PlaceId,
  outfall: Outfall,
  sill: u32,
  fork_size: Size,
}

pub data Village { place: PlaceId, bank: u32 }

// A gauge shows a place's level, or a gate's opening and handle.
pub type Gauge = level(PlaceId) | gate(ChannelId)

pub type River {
  pub readonly places: List<Place>,  // from upstream to downstream
  pub readonly channels: List<Channel>,
  pub readonly outlets: List<Outlet>,  // from downstream to upstream, and the highest sill first
  pub readonly gated: List<ChannelId>,
  pub readonly villages: List<Village>,
  pub readonly gauges: List<Gauge>,
  pub readonly horizon: u32,  // how many ticks ahead the controller looks
}
  claim every channel in @channels { channel.runs_downstream() and channel.source < @places.size }

  // The lists that a tick reads have each channel, gate and village once, as staff described it.
  claim are_outlets_of(@outlets, @channels) and are_in_order(@outlets) and are_forked(@outlets)
  claim are_in_tie_order(@outlets, @channels)
  claim @gated.all_distinct(id => id)
  claim every id in @gated { id < @channels.size }
  claim every id, channel in @channels { @gated.has(id) == (channel.gate is not none) }
  claim @villages.all_distinct(village => village.place)
  claim every village in @villages { @places.get(village.place)?.kind == :village(village.bank) }
  claim every id, place in @places {
    if place.kind is :village(_) { @villages.any(village => village.place == id) }
  }

pub spec fn are_outlets_of(outlets: [Outlet], channels: [Channel]) -> Bool {
  outlets.all_distinct(outlet => outlet.channel)
    and every id in 0..channels.size { outlets.any(outlet => outlet.channel == id) }
    and every outlet in outlets {
      channels.get(outlet.channel) is some(channel)
        and outlet.source == channel.source
        and outlet.outfall == channel.outfall
        and outlet.sill == channel.sill
    }
}

pub spec fn are_in_order(outlets: [Outlet]) -> Bool {
  every later in 0..outlets.size {
    every earlier in 0..later {
      (a, b) = (outlets[earlier], outlets[later])
      a.source > b.source or (a.source == b.source and a.sill >= b.sill)
    }
  }
}

// Whether no branch of a fork comes after one that it would beat in a tie.
pub spec fn are_in_tie_order(outlets: [Outlet], channels: [Channel]) -> Bool {
  every later in 0..outlets.size {
    every earlier in 0..later {
      channels.get(outlets[earlier].channel) is some(a)
        and channels.get(outlets[later].channel) is some(b)
        and not (laws.are_one_fork(a, b) and laws.wins_tie(b, a))
    }
  }
}

// Whether each `fork_size` is right.
pub spec fn are_forked(outlets: [Outlet]) -> Bool {
  every index, outlet in outlets {
    if starts_fork(outlets, index) {
      is_fork(outlets, index, index + outlet.fork_size)
    } else {
      outlet.fork_size == 0
    }
  }
}

pub spec fn is_fork(outlets: [Outlet], start: Int, end: Int) -> Bool {
  0 <= start < end <= outlets.size
    and starts_fork(outlets, end)
    and every index in start + 1..end { not starts_fork(outlets, index) }
}

// The end of the list counts as a start too.
pub spec fn starts_fork(outlets: [Outlet], index: Int) -> Bool {
  not (0 < index < outlets.size)
    or outlets[index].source != outlets[index - 1].source
    or outlets[index].sill != outlets[index - 1].sill
}

pub fn Channel.runs_downstream(self) -> Bool {
  match @outfall {
    :place(place) => place > @source
    :sea => true
  }
}

pub fn find_place(places: [Place], name: Str) -> PlaceId? {
  places.find_where(place => place.name == name)
}

pub fn find_gate(channels: [Channel], name: Str) -> ChannelId? {
  channels.find_where(channel => channel.gate is some(gate) and gate.name == name)
}

pub fn River.new(
  take places: List<Place>,
  take channels: List<Channel>,
  take gauges: List<Gauge> = [],
  horizon: u32 = 0,
) -> River {
  require channels.all(channel => channel.runs_downstream() and channel.source < places.size)
  claim result.places == places and result.channels == channels
  claim result.gauges == gauges and result.horizon == horizon

  var gated = List<ChannelId>(), villages = List<Village>()
  for id, channel in channels {
    if channel.gate is not none { gated.push(id) }
  }

  for id, place in places {
    if place.kind is :village(bank) { villages.push(Village { place: id, bank }) }
  }

  outlets = arrange_outlets(channels)
  River { places, channels, outlets, gated, villages, gauges, horizon }
}

pub fn River.gate(self, channel: ChannelId) -> read Gate {
  @channels[channel].gate else panic("the channel has no gate")
}

fn arrange_outlets(channels: [Channel]) -> List<Outlet> {
  claim are_outlets_of(result, channels) and are_in_order(result) and are_forked(result)
  claim are_in_tie_order(result, channels)

  var outlets = List.filled_by(channels.size, id => {
    Channel { source, outfall, sill, .. } = channels[id]
    Outlet { channel: id, source, outfall, sill, fork_size: 0 }
  })

  outlets.sort_by(outlet => {
    end = if outlet.outfall is :place(place) { Int(place) } else { Int.max_value() }
    (-outlet.source, -Int(outlet.sill), end, channels[outlet.channel].delay)
  })

  count_forks(edit outlets)
  outlets
}

// Sets each `fork_size`.
fn count_forks(edit outlets: [Outlet]) {
  claim are_forked(outlets)
  claim every index, outlet in outlets {
    outlet == Outlet { ..(old outlets)[index], fork_size: outlet.fork_size }
  }

  var end = outlets.size
  for index in reverse 0..outlets.size {
    invariant index <= end <= outlets.size and starts_fork(old outlets, end)
    invariant every at in index..end { not starts_fork(old outlets, at) }
    invariant every at in index..outlets.size {
      if starts_fork(old outlets, at) {
        is_fork(old outlets, at, at + outlets[at].fork_size)
      } else {
        outlets[at].fork_size == 0
      }
    }

    outlet = outlets[index]
    is_first = index == 0
      or outlets[index - 1].source != outlet.source
      or outlets[index - 1].sill != outlet.sill
    outlets[index].fork_size = if is_first { end - index } else { 0 }
    if is_first { end = index }
  }
}
