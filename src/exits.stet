// Keeps what's open on the ways that leave early, until the pairing gets to where they go on.

part of pairing

// The ways that have left by one kind of block, since a round of a loop or the conversation began.
type Exits {
  // How many of the pairing's branches were already being followed then.
  depth: Size,
  // What those ways changed since then. A channel that none of them used isn't listed.
  ends: Outcomes = Map(),
  // The channels that may have changed since the last exit. The next one only has to look at these,
  // so its cost doesn't grow with the number of participants. There are none to track until
  // there has been an exit.
  stale: Set<Channel>? = none,
  // The channels that had been used, and may have had something open, at the last exit.
  busy: Set<Channel> = Set(),
  // The blocks at whose ends some channel was busy.
  culprits: List<Location> = [],
}

fn Exits.mark_stale(edit self, channel: Channel) {
  if edit @stale is some(stale) { stale.add(channel) }
}

// Adds the ways that leave by the block at `at`, given the pairing's changes at its end.
fn Exits.add(edit self, at: Location, outer: [Changes], inner: Changes) {
  stale = replace(edit @stale, Set()) else used_since(@depth, outer, inner)
  for channel in stale {
    @update(channel, change_since(@depth, outer, inner, channel))
  }

  if not @busy.is_empty() { @culprits.push(at) }
}

fn Exits.update(edit self, channel: Channel, change: Change?) {
  if change is some(end) { @ends.get_or_insert(channel, []).push(end) }
  if change is some(end) and end.open != stacks.empty {
    @busy.add(channel)
  } else {
    @busy.swap_remove(channel)
  }
}

fn used_since(depth: Size, outer: [Changes], inner: Changes) -> Set<Channel> {
  var used = Set.of(inner.keys())
  for index in depth..outer.size { used.extend(outer[index].keys()) }
  used
}

// Returns what the branches from `depth` inward have done to the channel between them.
fn change_since(depth: Size, outer: [Changes], inner: Changes, channel: Channel) -> Change? {
  if outer.size < depth { return none }
  var total: Change? = none
  for changes in outer[depth..] { total = in_turn(total, changes.get(channel)) }
  in_turn(total, inner.get(channel))
}

fn in_turn(first: Change?, second: Change?) -> Change? {
  some(earlier) = first else return second
  some(later) = second else return first
  Change { ..later, growth: total_growth(earlier.growth, later.growth) }
}
