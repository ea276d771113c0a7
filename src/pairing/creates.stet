// Flags a create whose participant may have a call open.

part of pairing

// Who has calls open, so that a create needn't look at each of its participant's channels.
type Parties {
  // The channels that may have had a call open at the last create, by caller and by callee.
  busy: Map<Text, Set<Channel>> = Map(),
  stale: Stale = Stale {},
}

// A create, and the channels on which its participant was busy.
data BusyCreate { at: Location, participant: Text, busy: ProofOnly<List<Channel>> }

fn Pairing.follow_create(edit self, at: Location, participant: Text) {
  claim @continues(old self) and @keeps_exits(old self) and @has_spent(old self, 0)
  claim every each: Channel {
    creates(at, participant, each, (old self).view(each), @view(each))
  }

  @update_parties()
  if @watchers.parties.busy.get(participant) is some(busy) and not busy.is_empty() {
    @busy_creates.push(BusyCreate { at, participant, busy: proof_only(busy.keys()) })
  }
}

fn Pairing.create_warnings(self) -> List<Warning> {
  claim every warning: Warning { result.has(warning) == @flags_create(warning) }

  @busy_creates.map(create => Warning {
    at: create.at,
    concern: :open_at_create(create.participant),
  })
}

fn Pairing.update_parties(edit self) {
  claim identical(self, Pairing {
    ..old self,
    watchers: Watchers { ..old @watchers, parties: @watchers.parties },
  })

  claim every each: Channel {
    @watchers.parties.is_current_on(each, @outer_changes, @changes)
  }

  var parties = replace(edit @watchers.parties, Parties {})
  stale = parties.stale.drain(0, @outer_changes, @changes)
  prove every each: Channel {
    stale.has(each) or parties.is_current_on(each, @outer_changes, @changes)
  } by {
    unused_is_empty(@outer_changes, each)
  }

  for channel in stale {
    invariant parties.stale.channels is not none
    invariant every who: Text, each: Channel {
      if parties.has(who, each) { ways.has_party(each, who) }
    }

    invariant every each: Channel {
      _rest.has(each) or parties.is_current_on(each, @outer_changes, @changes)
    }

    parties.update(channel, is_busy: @open_on(channel) != stacks.empty)
  }

  @watchers.parties = parties
}

fn Parties.update(edit self, channel: Channel, is_busy: Bool) {
  claim identical(@stale, old @stale)
  claim every who: Text, each: Channel {
    @has(who, each)
      == if each == channel and ways.has_party(each, who) {
        is_busy
      } else {
        (old self).has(who, each)
      }
  }

  :calls(link) = channel else return
  @update_party(link.caller, channel, is_busy)
  @update_party(link.callee, channel, is_busy)
}

fn Parties.update_party(edit self, name: Str, channel: Channel, is_busy: Bool) {
  if is_busy {
    @busy.get_or_insert(name, Set()).add(channel)
  } else if edit @busy.get(name) is some(channels) {
    channels.swap_remove(channel)
  }
}
