// The fixed parts of the table, as staff built them. All that changes is in `Water`, so the real
// river and every copy of it share one River.

// Positions in `River.places` and `River.channels`.
pub type PlaceId = Size
pub type ChannelId = Size

pub type Positive = u32 where it >= 1

// Rain falls only on trays, and only villages flood. Otherwise all places behave alike.
pub type Kind = tray | pond | village(bank: u32)
pub data Place { name: Text, kind: Kind }

pub type Outfall = place(PlaceId) | sea

// A gate narrows its channel. Its opening changes by at most `speed` in a tick.
pub data Gate { name: Text, speed: Positive = 1, first_opening: u32 = 0 }

pub data Channel {
  source: PlaceId,
  outfall: Outfall,
  delay: Positive,  // the ticks that water takes from end to end
  width: Positive,  // the most units that can enter in a tick
  sill: u32 = 0,    // only the water above this level can enter
  gate: Gate? = none,
}

// What a tick needs to know about a channel, packed to be read in order.
//
// A fork is the channels that leave one place at the same sill, and so share the water above it.
// They're next to each other, and the first has their count in `fork_size`. The others have 0.
pub data Outlet {
  channel: ChannelId,
  source: PlaceId,
  outfall: Outfall,
  sill: u32,
  fork_size: Size,
}

pub data Village { place: PlaceId, bank: u32 }

// A gauge shows a place's level, or a gate's opening and handle.
pub type Gauge = level(PlaceId) | gate(ChannelId)

pub type River {
  pub readonly places: List<Place>,  // from upstream to downstream
  pub readonly channels: List<Channel>,
  pub readonly outlets: List<Outlet>,  // from downstream to upstream, and the highest sill first
  pub readonly gated: List<ChannelId>,
  pub readonly villages: List<Village>,
  pub readonly gauges: List<Gauge>,
  pub readonly horizon: u32,  // how many ticks ahead the controller looks
}

pub fn Channel.runs_downstream(self) -> Bool {
  match @outfall {
    :place(place) => place > @source
    :sea => true
  }
}

pub fn find_place(places: [Place], name: Str) -> PlaceId? {
  places.find_where(place => place.name == name)
}

pub fn find_gate(channels: [Channel], name: Str) -> ChannelId? {
  channels.find_where(channel => channel.gate is some(gate) and gate.name == name)
}

pub fn River.new(
  take places: List<Place>,
  take channels: List<Channel>,
  take gauges: List<Gauge> = [],
  horizon: u32 = 0,
) -> River {
  require channels.all(channel => channel.runs_downstream())

  var gated = List<ChannelId>(), villages = List<Village>()
  for id, channel in channels {
    if channel.gate is not none { gated.push(id) }
  }

  for id, place in places {
    if place.kind is :village(bank) { villages.push(Village { place: id, bank }) }
  }

  outlets = arrange_outlets(channels)
  River { places, channels, outlets, gated, villages, gauges, horizon }
}

pub fn River.gate(self, channel: ChannelId) -> read Gate {
  @channels[channel].gate else panic("the channel has no gate")
}

fn arrange_outlets(channels: [Channel]) -> List<Outlet> {
  var forks = Map<(PlaceId, u32), List<ChannelId>>(), outlets = List<Outlet>()
  for id, channel in channels {
    forks.get_or_insert((channel.source, channel.sill), []).push(id)
  }

  for (source, sill) in reverse forks.keys().sorted() {
    fork = forks[(source, sill)]
    for index, id in fork {
      fork_size = if index == 0 { fork.size } else { 0 }
      outlets.push(Outlet { channel: id, source, outfall: channels[id].outfall, sill, fork_size })
    }
  }

  outlets
}
