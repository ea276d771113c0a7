// States the pairing's proof for all channels at once, so that the code can cite it in a line.

part of pairing

spec fn Pairing.has_followed(self, start: Pairing, step: Step) -> Bool {
  @continues(start)
    and every each: Channel { step_agrees(step, each, start.view(each), @view(each)) }
}

spec fn Pairing.has_acted(self, start: Pairing, step: Step) -> Bool {
  @continues(start) and every each: Channel { acts(step, each, start.view(each), @view(each)) }
}

spec fn Pairing.has_tried(self, start: Pairing, steps: [Step], changes: Changes) -> Bool {
  every each: Channel {
    branch_agrees(steps, each, start.view(each), changes.get(each), @view(each))
  }
}

spec fn Pairing.has_spent(self, start: Pairing, places: Int) -> Bool {
  @spare_places == start.spare_places - places
}

// The change to a channel, if a loop over the changes has got to it.
spec fn reached(changes: Changes, rest: SpecMap<Channel, Change>, channel: Channel) -> Change? {
  if rest.has(channel) { none } else { changes.get(channel) }
}

spec fn has_collected(outcomes: Outcomes, earlier: Outcomes, changes: Changes) -> Bool {
  every each: Channel {
    ends_on(outcomes, each) == with_end(ends_on(earlier, each), changes.get(each))
  }
}

proof fn after_simple_step(now: Pairing, start: Pairing, step: Step) {
  require step is not :block(_), now.has_acted(start, step)
  claim now.has_followed(start, step)

  prove every each: Channel { step_agrees(step, each, start.view(each), now.view(each)) } by {
    simple_step(step, each, start.view(each), now.view(each))
  }
}

spec fn Pairing.is_in_choice(
  self,
  start: Pairing,
  done: [Branch],
  line: Int,
  outcomes: Outcomes,
) -> Bool {
  every each: Channel {
    alternatives_agree(done, each, line, start.view(each), ends_on(outcomes, each), @view(each))
  }
}

spec fn Pairing.is_in_par(
  self,
  start: Pairing,
  done: [Branch],
  line: Int,
  outcomes: Outcomes,
) -> Bool {
  every each: Channel {
    parts_agree(done, each, line, start.view(each), ends_on(outcomes, each), @view(each))
  }
}

proof fn before_block(now: Pairing, line: Int, outcomes: Outcomes) {
  require outcomes.is_empty()
  claim now.is_in_choice(now, [], line, outcomes), now.is_in_par(now, [], line, outcomes)

  prove every each: Channel {
    alternatives_agree([], each, line, now.view(each), [], now.view(each))
      and parts_agree([], each, line, now.view(each), [], now.view(each))
  }
}

proof fn after_alternative(
  now: Pairing,
  before: Pairing,
  start: Pairing,
  done: [Branch],
  branch: Branch,
  line: Int,
  earlier: Outcomes,
  changes: Changes,
  outcomes: Outcomes,
) {
  require before.is_in_choice(start, done, line, earlier)
  require now.has_tried(before, branch.steps, changes), has_collected(outcomes, earlier, changes)
  claim now.is_in_choice(start, done + [branch], line, outcomes)

  prove every each: Channel {
    alternatives_agree(
      done + [branch],
      each,
      line,
      start.view(each),
      ends_on(outcomes, each),
      now.view(each),
    )
  } by {
    next_alternative(
      done,
      branch,
      each,
      line,
      start.view(each),
      ends_on(earlier, each),
      before.view(each),
      changes.get(each),
      now.view(each),
    )
  }
}

proof fn after_part(
  now: Pairing,
  tried: Pairing,
  before: Pairing,
  start: Pairing,
  done: [Branch],
  part: Branch,
  line: Int,
  earlier: Outcomes,
  changes: Changes,
  outcomes: Outcomes,
) {
  require before.is_in_par(start, done, line, earlier)
  require tried.has_tried(before, part.steps, changes), has_collected(outcomes, earlier, changes)
  require every each: Channel {
    sets_aside(changes.get(each), line, tried.view(each), now.view(each))
  }

  claim now.is_in_par(start, done + [part], line, outcomes)

  prove every each: Channel {
    parts_agree(
      done + [part],
      each,
      line,
      start.view(each),
      ends_on(outcomes, each),
      now.view(each),
    )
  } by {
    next_part(
      done,
      part,
      each,
      line,
      start.view(each),
      ends_on(earlier, each),
      before.view(each),
      changes.get(each),
      tried.view(each),
      now.view(each),
    )
  }
}

spec fn joins(block: Block, ends: [Change], from: View, to: View) -> Bool {
  if block.kind == :par {
    joins_parts(ends, block.at.line, from, to)
  } else {
    joins_alternatives(block, ends, from, to)
  }
}

// Whether the branches' outcomes have been joined, on all the channels that aren't in `rest`.
spec fn Pairing.has_joined(
  self,
  tried: Pairing,
  block: Block,
  outcomes: Outcomes,
  rest: SpecMap<Channel, List<Change>>,
) -> Bool {
  @continues(tried) and every each: Channel {
    if rest.has(each) {
      @view(each) == tried.view(each)
    } else {
      joins(block, ends_on(outcomes, each), tried.view(each), @view(each))
    }
  }
}

proof fn after_block(
  now: Pairing,
  tried: Pairing,
  start: Pairing,
  block: Block,
  outcomes: Outcomes,
) {
  require if block.kind == :par {
    tried.is_in_par(start, block.branches, block.at.line, outcomes)
  } else {
    tried.is_in_choice(start, block.branches, block.at.line, outcomes)
  }

  require every each: Channel {
    joins(block, ends_on(outcomes, each), tried.view(each), now.view(each))
  }

  claim every each: Channel {
    step_agrees(:block(block), each, start.view(each), now.view(each))
  } by {
    if block.kind == :par {
      whole_par(
        block,
        each,
        start.view(each),
        ends_on(outcomes, each),
        tried.view(each),
        now.view(each),
      )
    } else {
      whole_choice(
        block,
        each,
        start.view(each),
        ends_on(outcomes, each),
        tried.view(each),
        now.view(each),
      )
    }
  }
}
