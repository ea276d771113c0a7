// Some records of what's open are only brought up to date now and then: at a break, a stop or a
// create. Each keeps the channels that have changed since it last looked, and only looks at those,
// so its cost doesn't grow with the number of participants.

part of pairing

// Every such record. They all have to be told of each channel that may have changed.
type Watchers {
  // The breaks are those of the innermost loop. Outside any loop, they end the conversation, as the
  // stops do, and only then are their culprits warned of.
  breaks: Exits = Exits {},
  stops: Exits = Exits {},
  parties: Parties = Parties {},
}

// This is inline because it runs for every change, and usually has nothing to do.
inline fn Watchers.mark_stale(edit self, channel: Channel) {
  @breaks.stale.add(channel)
  @stops.stale.add(channel)
  @parties.stale.add(channel)
}

fn Watchers.mark_all_stale(edit self, changes: Changes) {
  spec start = old self
  claim @only_marks_differ(start) and every each: Channel {
    if changes.has(each) { @is_stale(each) } else { @has_same_marks(start, each) }
  }

  for channel, _ in changes { @mark_stale(channel) }
}

// The channels that may have changed since one watcher last looked. None are kept before its first
// look, so a text doesn't pay for a watcher that it never needs.
type Stale { channels: Set<Channel>? = none }

inline fn Stale.add(edit self, channel: Channel) {
  if edit @channels is some(channels) { channels.add(channel) }
}

// Returns the channels to look at, and starts again with none. At the first look, they're all those
// that the branches from `depth` inward have used.
fn Stale.drain(edit self, depth: Size, outer: [Changes], inner: Changes) -> Set<Channel> {
  replace(edit @channels, Set()) else used_since(depth, outer, inner)
}

fn used_since(depth: Size, outer: [Changes], inner: Changes) -> Set<Channel> {
  claim every each: Channel {
    result.has(each) or point(depth, outer, inner, each).drift == (Drift {})
  }

  var used = Set.of(inner.keys())
  for index in depth..outer.size {
    invariant every each: Channel {
      used.has(each)
        or (not inner.has(each)
          and drift_in(outer[..min(index, outer.size)], depth, each) == (Drift {}))
    }

    used.extend(outer[index].keys())
  }

  used
}

// What a mark does, for the claims.

// A watcher that has never looked will look at every channel that was used.
spec fn Stale.covers(self, channel: Channel) -> Bool {
  some(channels) = @channels else return true
  channels.has(channel)
}

spec fn Watchers.is_stale(self, channel: Channel) -> Bool {
  @breaks.stale.covers(channel) and @stops.stale.covers(channel) and @parties.stale.covers(channel)
}

spec fn Watchers.has_same_marks(self, earlier: Watchers, channel: Channel) -> Bool {
  @breaks.stale.covers(channel) == earlier.breaks.stale.covers(channel)
    and @stops.stale.covers(channel) == earlier.stops.stale.covers(channel)
    and @parties.stale.covers(channel) == earlier.parties.stale.covers(channel)
}

spec fn Watchers.only_marks_differ(self, earlier: Watchers) -> Bool {
  identical(@breaks, Exits { ..earlier.breaks, stale: @breaks.stale })
    and identical(@stops, Exits { ..earlier.stops, stale: @stops.stale })
    and identical(@parties, Parties { ..earlier.parties, stale: @parties.stale })
    and (@breaks.stale.channels is none) == (earlier.breaks.stale.channels is none)
    and (@stops.stale.channels is none) == (earlier.stops.stale.channels is none)
    and (@parties.stale.channels is none) == (earlier.parties.stale.channels is none)
}
