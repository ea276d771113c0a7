// The part of the pairing's proof which shows that each create knows who has a call open.

part of pairing

spec fn Parties.has(self, who: Text, channel: Channel) -> Bool {
  @busy.get(who) is some(channels) and channels.has(channel)
}

spec fn Parties.is_current(self, outer: [Changes], inner: Changes) -> Bool {
  some(stale) = @stale.channels else return @busy.is_empty()
  (every who: Text, each: Channel {
    if @has(who, each) { ways.has_party(each, who) }
  }) and every each: Channel { stale.has(each) or @is_current_on(each, outer, inner) }
}

spec fn Parties.is_current_on(self, channel: Channel, outer: [Changes], inner: Changes) -> Bool {
  every who: Text {
    @has(who, channel)
      == (ways.has_party(channel, who) and has_items(point(0, outer, inner, channel).open))
  }
}

proof fn unused_is_empty(outer: [Changes], channel: Channel) {
  claim drift_in(outer, 0, channel).is_used or open_in(outer, channel) == [:empty]
}

spec fn BusyCreate.has_cause(self) -> Bool {
  @busy.size > 0 and ways.has_party(@busy[0], @participant)
}

spec fn create_faults(all: [BusyCreate], channel: Channel) -> [Finding] {
  opaque

  claim every finding: Finding {
    result.has(finding) == any create in all {
      create.busy.has(channel) and finding == :open_at_create(create.at, create.participant)
    }
  }

  last = all.last() else return []
  earlier = create_faults(all[..all.size - 1], channel)
  if last.busy.has(channel) {
    earlier + [:open_at_create(last.at, last.participant)]
  } else {
    earlier
  }
}

// Whether the two views are right for just before a create and just after it.
spec fn creates(at: Location, who: Text, channel: Channel, from: View, to: View) -> Bool {
  is_found = ways.has_party(channel, who) and has_items(from.open)
  to == (View { ..from, faults: to.faults }) and every finding: Finding {
    to.faults.has(finding)
      == (from.faults.has(finding) or (is_found and finding == :open_at_create(at, who)))
  }
}

spec fn Pairing.flags_create(self, warning: Warning) -> Bool {
  any create in @busy_creates {
    warning == (Warning { at: create.at, concern: :open_at_create(create.participant) })
  }
}

// Whether the faults have each create that can find a call open on the channel, and no other unless
// it's tangled.
spec fn has_creates(steps: [Step], channel: Channel, faults: [Finding]) -> Bool {
  every at: Location, who: Text {
    if ways.can_happen(steps, channel, :open_at_create(at, who)) {
      faults.has(:open_at_create(at, who))
    } else {
      not faults.has(:open_at_create(at, who)) or ways.is_tangled(steps, channel)
    }
  }
}

proof fn only_pairs_are_listed(steps: [Step], channel: Channel, finding: Finding) {
  claim finding is :pair(_, _) or not ways.lists(steps, channel, finding)

  prove every step in steps {
    finding is :pair(_, _) or not ways.step_lists(step, channel, finding)
  } by {
    if step is :block(block) {
      prove every branch in block.branches {
        finding is :pair(_, _) or not ways.lists(branch.steps, channel, finding)
      } by {
        only_pairs_are_listed(branch.steps, channel, finding)
      }
    }
  }
}

proof fn found_creates(steps: [Step], channel: Channel, change: Change?, followed: View) {
  require branch_agrees(steps, channel, branch_view([:empty], none, []), change, followed)
  require layout.go_down(layout.lines(steps))
  claim has_creates(steps, channel, followed.faults)

  prove ways.fits(:empty, layout.lines(steps))

  prove every at: Location, who: Text {
    not ways.lists(steps, channel, :open_at_create(at, who))
  } by {
    only_pairs_are_listed(steps, channel, :open_at_create(at, who))
  }
}

proof fn whole_creates(now: Pairing, steps: [Step], found: [Warning]) {
  require every each: Channel { has_creates(steps, each, now.view(each).faults) }
  require every warning: Warning {
    if warning.concern is :open_at_create(_) { found.has(warning) == now.flags_create(warning) }
  }

  claim ways.are_creates_reported_rightly(steps, found)

  prove every create in now.busy_creates {
    ways.can_happen(steps, create.busy[0], :open_at_create(create.at, create.participant))
      or ways.is_tangled(steps, create.busy[0])
  } by {
    prove now.view(create.busy[0]).faults.has(:open_at_create(create.at, create.participant))
  }
}
