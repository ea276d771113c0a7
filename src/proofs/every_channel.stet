// States the pairing's proof for all channels at once, so that the code can cite it in a line.

part of pairing

spec fn Pairing.has_followed(self, start: Pairing, step: Step) -> Bool {
  @continues(start)
    and every each: Channel { step_agrees(step, each, start.view(each), @view(each)) }
}

spec fn Pairing.has_acted(self, start: Pairing, step: Step) -> Bool {
  @continues(start)
    and @keeps_exits(start)
    and every each: Channel { acts(step, each, start.view(each), @view(each)) }
}

spec fn Pairing.has_tried(self, start: Pairing, steps: [Step], changes: Changes) -> Bool {
  every each: Channel {
    branch_agrees(steps, each, start.view(each), changes.get(each), @view(each))
  }
}

spec fn Pairing.has_spent(self, start: Pairing, places: Int) -> Bool {
  @spare_places == start.spare_places - places
}

// The change to a channel, if a loop over the changes has got to it.
spec fn reached(changes: Changes, rest: SpecMap<Channel, Change>, channel: Channel) -> Change? {
  if rest.has(channel) { none } else { changes.get(channel) }
}

spec fn has_collected(outcomes: Outcomes, earlier: Outcomes, changes: Changes) -> Bool {
  every each: Channel {
    ends_on(outcomes, each) == with_end(ends_on(earlier, each), changes.get(each))
  }
}

proof fn after_simple_step(now: Pairing, start: Pairing, step: Step) {
  require step is not :block(_), now.has_acted(start, step)
  claim now.has_followed(start, step)

  prove every each: Channel { step_agrees(step, each, start.view(each), now.view(each)) } by {
    simple_step(step, each, start.view(each), now.view(each))
  }
}

spec fn Pairing.is_in_choice(
  self,
  start: Pairing,
  done: [Branch],
  line: Int,
  outcomes: Outcomes,
) -> Bool {
  every each: Channel {
    alternatives_agree(done, each, line, start.view(each), ends_on(outcomes, each), @view(each))
  }
}

spec fn Pairing.is_in_par(
  self,
  start: Pairing,
  done: [Branch],
  line: Int,
  outcomes: Outcomes,
) -> Bool {
  every each: Channel {
    parts_agree(done, each, line, start.view(each), ends_on(outcomes, each), @view(each))
  }
}

proof fn before_par(now: Pairing, line: Int, outcomes: Outcomes) {
  require outcomes.is_empty()
  claim now.is_in_par(now, [], line, outcomes)

  prove every each: Channel {
    parts_agree([], each, line, now.view(each), [], now.view(each))
  }
}

proof fn after_alternative(
  now: Pairing,
  before: Pairing,
  start: Pairing,
  done: [Branch],
  branch: Branch,
  line: Int,
  earlier: Outcomes,
  changes: Changes,
  outcomes: Outcomes,
) {
  require before.is_in_choice(start, done, line, earlier)
  require now.has_tried(before, branch.steps, changes), has_collected(outcomes, earlier, changes)
  claim now.is_in_choice(start, done + [branch], line, outcomes)

  prove every each: Channel {
    alternatives_agree(
      done + [branch],
      each,
      line,
      start.view(each),
      ends_on(outcomes, each),
      now.view(each),
    )
  } by {
    next_alternative(
      done,
      branch,
      each,
      line,
      start.view(each),
      ends_on(earlier, each),
      before.view(each),
      changes.get(each),
      now.view(each),
    )
  }
}

proof fn after_part(
  now: Pairing,
  tried: Pairing,
  before: Pairing,
  start: Pairing,
  done: [Branch],
  part: Branch,
  line: Int,
  earlier: Outcomes,
  changes: Changes,
  outcomes: Outcomes,
) {
  require before.is_in_par(start, done, line, earlier)
  require tried.has_tried(before, part.steps, changes), has_collected(outcomes, earlier, changes)
  require every each: Channel {
    sets_aside(changes.get(each), line, tried.view(each), now.view(each))
  }

  claim now.is_in_par(start, done + [part], line, outcomes)

  prove every each: Channel {
    parts_agree(
      done + [part],
      each,
      line,
      start.view(each),
      ends_on(outcomes, each),
      now.view(each),
    )
  } by {
    next_part(
      done,
      part,
      each,
      line,
      start.view(each),
      ends_on(earlier, each),
      before.view(each),
      changes.get(each),
      tried.view(each),
      now.view(each),
    )
  }
}

spec fn joins(block: Block, ends: [Change], from: View, to: View) -> Bool {
  if block.kind == :par {
    joins_parts(ends, block.at.line, from, to)
  } else {
    joins_alternatives(block, ends, from, to)
  }
}

// Whether the branches' outcomes have been joined, on all the channels that aren't in `rest`.
spec fn Pairing.has_joined(
  self,
  tried: Pairing,
  block: Block,
  outcomes: Outcomes,
  rest: SpecMap<Channel, List<Change>>,
) -> Bool {
  @continues(tried) and @keeps_exits(tried) and every each: Channel {
    if rest.has(each) {
      @view(each) == tried.view(each)
    } else {
      joins(block, ends_on(outcomes, each), tried.view(each), @view(each))
    }
  }
}

spec fn Pairing.is_at_ends(self, start: Pairing, block: Block, outcomes: Outcomes) -> Bool {
  every each: Channel {
    ends_agree(block, each, start.view(each), ends_on(outcomes, each), @view(each))
  }
}

proof fn after_alternatives(now: Pairing, start: Pairing, block: Block, outcomes: Outcomes) {
  require block.kind is :alt | :opt,
    now.is_in_choice(start, block.branches, block.at.line, outcomes)
  claim now.is_at_ends(start, block, outcomes)

  prove every each: Channel {
    ends_agree(block, each, start.view(each), ends_on(outcomes, each), now.view(each))
  } by {
    alternative_ends(block, each, start.view(each), ends_on(outcomes, each), now.view(each))
  }
}

proof fn after_block(
  now: Pairing,
  tried: Pairing,
  start: Pairing,
  block: Block,
  outcomes: Outcomes,
) {
  require if block.kind == :par {
    tried.is_in_par(start, block.branches, block.at.line, outcomes)
  } else {
    tried.is_at_ends(start, block, outcomes)
  }

  require every each: Channel {
    joins(block, ends_on(outcomes, each), tried.view(each), now.view(each))
  }

  claim every each: Channel {
    step_agrees(:block(block), each, start.view(each), now.view(each))
  } by {
    if block.kind == :par {
      whole_par(
        block,
        each,
        start.view(each),
        ends_on(outcomes, each),
        tried.view(each),
        now.view(each),
      )
    } else {
      whole_choice(
        block,
        each,
        start.view(each),
        ends_on(outcomes, each),
        tried.view(each),
        now.view(each),
      )
    }
  }
}

// ---- Ways that leave early

spec fn Pairing.exits(self, by: Leaving) -> Exits {
  if by == :by_break { @watchers.breaks } else { @watchers.stops }
}

spec fn Pairing.trail(self, by: Leaving, channel: Channel) -> Trail { @exits(by).trail(channel) }

spec fn Pairing.point(self, by: Leaving, channel: Channel) -> Point {
  point(@exits(by).depth, @outer_changes, @changes, channel)
}

// The drift at the start of the branch that's being followed.
spec fn Pairing.base(self, by: Leaving, channel: Channel) -> Drift {
  drift_in(@outer_changes, @exits(by).depth, channel)
}

// Whether both Exits cover the branch that's `deeper` levels inside this one.
spec fn Pairing.can_exit(self, deeper: Int) -> Bool {
  max(@watchers.breaks.depth, @watchers.stops.depth) <= @outer_changes.size + deeper
}

spec fn Pairing.has_tracked(self, start: Pairing, steps: [Step]) -> Bool {
  every by: Leaving, each: Channel {
    exits_agree(steps, each, by, start.point(by, each), start.trail(by, each), @trail(by, each))
  }
}

spec fn Pairing.has_tracked_step(self, start: Pairing, step: Step) -> Bool {
  every by: Leaving, each: Channel {
    step_exits_agree(step, each, by, start.point(by, each), start.trail(by, each), @trail(by, each))
  }
}

spec fn Pairing.has_tracked_branches(self, start: Pairing, done: [Branch], line: Int) -> Bool {
  every by: Leaving, each: Channel {
    branch_exits_agree(
      done,
      each,
      by,
      line,
      start.point(by, each),
      start.trail(by, each),
      @trail(by, each),
    )
  }
}

spec fn Pairing.has_run(self, start: Pairing, steps: [Step]) -> Bool {
  every each: Channel { agrees(steps, each, start.view(each), @view(each)) }
}

// Whether this is the start of a branch that's directly inside the outer one.
spec fn Pairing.has_entered(self, outer: Pairing) -> Bool {
  (every each: Channel {
    @view(each) == branch_view(outer.view(each).open, none, outer.view(each).faults)
  })
    and every by: Leaving, each: Channel {
      @point(by, each) == outer.point(by, each) and @trail(by, each) == outer.trail(by, each)
    }
}

proof fn after_no_exits(now: Pairing, start: Pairing, step: Step) {
  require now.keeps_exits(start), if step is :block(block) { block.kind == :par }
  claim every by: Leaving, each: Channel {
    step_exits_agree(
      step,
      each,
      by,
      start.point(by, each),
      start.trail(by, each),
      now.trail(by, each),
    )
  }
}

proof fn point_of_view(now: Pairing, by: Leaving, channel: Channel) {
  require now.can_exit(0)
  claim now.point(by, channel) == now.view(channel).point(now.base(by, channel))
}

proof fn after_step_exits(now: Pairing, before: Pairing, start: Pairing, done: [Step], step: Step) {
  require start.can_exit(0), before.continues(start), before.has_run(start, done)
  require before.has_tracked(start, done), now.has_tracked_step(before, step)
  claim every by: Leaving, each: Channel {
    exits_agree(
      done + [step],
      each,
      by,
      start.point(by, each),
      start.trail(by, each),
      now.trail(by, each),
    )
  } by {
    point_of_view(before, by, each)
    next_step_exits(
      done,
      step,
      each,
      by,
      start.base(by, each),
      start.view(each),
      before.view(each),
      start.trail(by, each),
      before.trail(by, each),
      now.trail(by, each),
    )
  }
}

proof fn after_branch_exits(
  now: Pairing,
  before: Pairing,
  start: Pairing,
  done: [Branch],
  branch: Branch,
  line: Int,
) {
  require before.continues(start), identical(before.changes, start.changes)
  require before.has_tracked_branches(start, done, line), now.has_tracked(before, branch.steps)
  claim every by: Leaving, each: Channel {
    branch_exits_agree(
      done + [branch],
      each,
      by,
      line,
      start.point(by, each),
      start.trail(by, each),
      now.trail(by, each),
    )
  } by {
    prove before.point(by, each) == start.point(by, each)
    next_branch_exits(
      done,
      branch,
      each,
      by,
      line,
      start.point(by, each),
      start.trail(by, each),
      before.trail(by, each),
      now.trail(by, each),
    )
  }
}

proof fn after_choice_exits(now: Pairing, tried: Pairing, start: Pairing, block: Block) {
  require block.kind is :alt | :opt, now.keeps_exits(tried)
  require tried.has_tracked_branches(start, block.branches, block.at.line)
  claim every by: Leaving, each: Channel {
    step_exits_agree(
      :block(block),
      each,
      by,
      start.point(by, each),
      start.trail(by, each),
      now.trail(by, each),
    )
  } by {
    passed_exits(
      block,
      each,
      by,
      start.point(by, each),
      start.trail(by, each),
      tried.trail(by, each),
    )
  }
}

// Whether the Exits that a loop had to itself has the ways that break out of its steps.
spec fn has_broken(steps: [Step], start: Pairing, breaks: Exits) -> Bool {
  every each: Channel {
    exits_agree(
      steps,
      each,
      :by_break,
      Point { open: start.view(each).open, drift: Drift {} },
      Trail {},
      breaks.trail(each),
    )
  }
}

proof fn after_round(
  now: Pairing,
  start: Pairing,
  block: Block,
  changes: Changes,
  breaks: Exits,
  outcomes: Outcomes,
) {
  require block.kind == :loop, now.has_tried(start, block.branches[0].steps, changes)
  require has_broken(block.branches[0].steps, start, breaks),
    has_collected(outcomes, breaks.ends, changes)
  claim every each: Channel {
    ends_agree(block, each, start.view(each), ends_on(outcomes, each), now.view(each))
  } by {
    round_ends(
      block,
      each,
      start.view(each),
      changes.get(each),
      ends_on(breaks.ends, each),
      blamed_for(breaks.culprits, each),
      now.view(each),
    )
  }
}

spec fn Pairing.has_only_stopped(self, start: Pairing, steps: [Step]) -> Bool {
  every each: Channel {
    @trail(:by_break, each) == start.trail(:by_break, each)
      and exits_agree(
        steps,
        each,
        :by_stop,
        start.point(:by_stop, each),
        start.trail(:by_stop, each),
        @trail(:by_stop, each),
      )
  }
}

proof fn after_loop_exits(now: Pairing, start: Pairing, block: Block) {
  require block.kind == :loop, now.has_only_stopped(start, block.branches[0].steps)
  claim every by: Leaving, each: Channel {
    step_exits_agree(
      :block(block),
      each,
      by,
      start.point(by, each),
      start.trail(by, each),
      now.trail(by, each),
    )
  } by {
    if by == :by_stop {
      only_branch_exits(
        block,
        each,
        by,
        start.point(by, each),
        start.trail(by, each),
        now.trail(by, each),
      )
    }
  }
}

spec fn Pairing.has_left(self, last: Pairing, kind: BlockKind, at: Location) -> Bool {
  every by: Leaving, each: Channel {
    if by.kind() == kind {
      records(at, last.point(by, each), last.trail(by, each), @trail(by, each))
    } else {
      @trail(by, each) == last.trail(by, each)
    }
  }
}

proof fn after_own_exits(now: Pairing, last: Pairing, start: Pairing, block: Block) {
  require block.kind is :break | :stop, start.can_exit(0), last.continues(start)
  require last.has_run(start, block.branches[0].steps),
    last.has_tracked(start, block.branches[0].steps)
  require now.has_left(last, block.kind, block.at)
  claim every by: Leaving, each: Channel {
    step_exits_agree(
      :block(block),
      each,
      by,
      start.point(by, each),
      start.trail(by, each),
      now.trail(by, each),
    )
  } by {
    point_of_view(last, by, each)
    if by.kind() == block.kind {
      own_exits(
        block,
        each,
        by,
        start.base(by, each),
        start.view(each),
        last.view(each),
        start.trail(by, each),
        last.trail(by, each),
        now.trail(by, each),
      )
    } else {
      only_branch_exits(
        block,
        each,
        by,
        start.point(by, each),
        start.trail(by, each),
        now.trail(by, each),
      )
    }
  }
}

proof fn after_exit(now: Pairing, start: Pairing, block: Block, changes: Changes) {
  require block.kind is :break | :stop, now.has_tried(start, block.branches[0].steps, changes)
  claim every each: Channel {
    step_agrees(:block(block), each, start.view(each), now.view(each))
  } by {
    whole_exit(block, each, start.view(each), changes.get(each), now.view(each))
  }
}

// ---- A whole diagram

spec fn Pairing.has_ended(self, steps: [Step]) -> Bool {
  every by: Leaving, each: Channel { ends_early(steps, each, by, @trail(by, each)) }
}

spec fn Pairing.blames(self, at: Location) -> Bool {
  any culprit in @watchers.breaks.culprits + @watchers.stops.culprits { culprit.at == at }
}

proof fn whole_blame(now: Pairing, steps: [Step], found: [Warning]) {
  require now.has_ended(steps), layout.go_down(layout.lines(steps))
  require every at: Location {
    found.has(Warning { at, concern: :open_at_exit }) == now.blames(at)
  }

  claim ways.are_exits_reported_rightly(steps, found)

  prove every each: Channel, at: Location {
    is_blamed =
      now.trail(:by_break, each).blamed.has(at) or now.trail(:by_stop, each).blamed.has(at)
    if ways.ends_open(steps, each, at) {
      is_blamed
    } else {
      not is_blamed or ways.is_tangled(steps, each)
    }
  } by {
    whole_trail(steps, each, :by_break, now.trail(:by_break, each))
    whole_trail(steps, each, :by_stop, now.trail(:by_stop, each))
  }

  prove every culprit in now.watchers.breaks.culprits + now.watchers.stops.culprits {
    ways.ends_open(steps, culprit.busy[0], culprit.at) or ways.is_tangled(steps, culprit.busy[0])
  } by {
    prove now.trail(:by_break, culprit.busy[0]).blamed.has(culprit.at)
      or now.trail(:by_stop, culprit.busy[0]).blamed.has(culprit.at)
  }
}

spec fn Pairing.is_at_top(self) -> Bool {
  (every each: Channel { @view(each) == branch_view([:empty], none, []) })
    and every by: Leaving, each: Channel {
      @point(by, each) == (Point { open: [:empty], drift: Drift {} })
        and @trail(by, each) == (Trail {})
    }
}

spec fn Pairing.early_ends_on(self, channel: Channel) -> [Change] {
  ends_on(@watchers.stops.ends, channel) + ends_on(@watchers.breaks.ends, channel)
}

// What's open when the conversation ends, whether that's early or after `changes`.
spec fn Pairing.last_ends(self, changes: Changes, channel: Channel) -> [Change] {
  with_end(@early_ends_on(channel), changes.get(channel))
}

// Whether all of that has been warned of, and nothing else.
spec fn Pairing.has_finished(self, followed: Pairing, changes: Changes) -> Bool {
  @keeps_exits(followed) and every each: Channel {
    finishes(followed.last_ends(changes, each), followed.view(each).faults, @view(each).faults)
  }
}

// Whether `found` has just the warnings that wait in the three lists.
spec fn Pairing.reports(self, found: [Warning]) -> Bool {
  every warning: Warning {
    found.has(warning)
      == (@channel_warnings.has(warning)
        or (warning.concern == :open_at_exit and @blames(warning.at))
        or @flags_create(warning))
  }
}

proof fn after_diagram(
  now: Pairing,
  followed: Pairing,
  start: Pairing,
  steps: [Step],
  changes: Changes,
  found: [Warning],
) {
  require start.is_at_top(), layout.go_down(layout.lines(steps))
  require followed.has_tried(start, steps, changes), followed.has_tracked(start, steps)
  require now.has_finished(followed, changes), now.reports(found)

  claim every each: Channel { ways.is_reported_rightly(steps, found, each) }
  claim ways.are_exits_reported_rightly(steps, found) by { whole_blame(followed, steps, found) }
  claim ways.are_creates_reported_rightly(steps, found) by { whole_creates(now, steps, found) }

  prove followed.has_ended(steps)
  prove every each: Channel {
    ways.is_reported_rightly(steps, found, each) and has_creates(steps, each, now.view(each).faults)
  } by {
    prove every finding: Finding {
      ways.is_warned(found, each, finding) == ways.is_warned(now.channel_warnings, each, finding)
    }

    whole_diagram(
      steps,
      each,
      changes.get(each),
      followed.view(each),
      followed.trail(:by_stop, each),
      followed.trail(:by_break, each),
      followed.last_ends(changes, each),
      now.view(each).faults,
      found,
    )
    found_creates(steps, each, changes.get(each), followed.view(each))
  }
}
