// The part of the pairing's proof which shows that its Exits have the ways that leave early.

part of pairing

// What the branches since an Exits began have done to a channel.
spec data Drift { is_used: Bool = false, is_exact: Bool = true, net: Int = 0 }

spec fn Drift.plus(self, growth: Growth, is_used: Bool) -> Drift {
  Drift {
    is_used: @is_used or is_used,
    is_exact: @is_exact and growth is :exactly(_),
    net: if growth is :exactly(more) { @net + more } else { @net },
  }
}

spec fn Drift.after(self, change: Change?) -> Drift {
  if change is some(made) { @plus(made.growth, true) } else { self }
}

spec fn Drift.is_undone_by(self, way: Way) -> Bool {
  @is_exact and not way.clears and @net + net(way) == 0
}

spec fn drift_in(outer: [Changes], depth: Int, channel: Channel) -> Drift {
  if outer.size == 0 or outer.size <= depth { return Drift {} }
  drift_in(outer[..outer.size - 1], depth, channel).after(outer[outer.size - 1].get(channel))
}

// All that an exit would find on a channel, if it came next.
spec data Point { open: List<Stack>, drift: Drift }

spec fn point(depth: Int, outer: [Changes], inner: Changes, channel: Channel) -> Point {
  Point {
    open: if inner.get(channel) is some(change) { change.listed } else { open_in(outer, channel) },
    drift: if outer.size < depth {
      Drift {}
    } else {
      drift_in(outer, depth, channel).after(inner.get(channel))
    },
  }
}

// `base` is the drift at the start of the view's branch.
spec fn View.point(self, base: Drift) -> Point {
  Point { open: @open, drift: base.plus(@growth, @is_used) }
}

// All that an Exits knows about one channel. It's shifted if some way changed the stack's height.
spec data Trail {
  open: List<Stack> = [],
  is_used: Bool = false,
  is_shifted: Bool = false,
  blamed: List<Location> = [],
}

spec fn Exits.trail(self, channel: Channel) -> Trail {
  trail_of(ends_on(@ends, channel), blamed_for(@culprits, channel))
}

spec fn trail_of(ends: [Change], blamed: [Location]) -> Trail {
  Trail { open: stacks_in(ends), is_used: ends.size > 0, is_shifted: are_shifted(ends), blamed }
}

spec fn are_shifted(ends: [Change]) -> Bool {
  any end in ends { end.growth != :exactly(0) }
}

spec fn stacks_in(ends: [Change]) -> [Stack] {
  opaque

  claim every stack: Stack {
    result.has(stack) == any end in ends { end.listed.has(stack) }
  }

  last = ends.last() else return []
  stacks_in(ends[..ends.size - 1]) + last.listed
}

spec fn blamed_for(culprits: [Culprit], channel: Channel) -> [Location] {
  opaque

  claim every at: Location {
    result.has(at) == any culprit in culprits { culprit.at == at and culprit.busy.has(channel) }
  }

  last = culprits.last() else return []
  earlier = blamed_for(culprits[..culprits.size - 1], channel)
  if last.busy.has(channel) { earlier + [last.at] } else { earlier }
}

// ---- An exit can pass over the channels that aren't stale

spec fn Exits.is_in(self, graph: Graph) -> Bool {
  are_all_in(@ends, graph) and every culprit in @culprits { culprit.busy.size > 0 }
}

spec fn Exits.is_current(self, outer: [Changes], inner: Changes) -> Bool {
  some(stale) = @stale.channels else return @busy.is_empty()
  every each: Channel { stale.has(each) or @is_current_on(each, outer, inner) }
}

spec fn Exits.is_current_on(self, channel: Channel, outer: [Changes], inner: Changes) -> Bool {
  has_seen(ends_on(@ends, channel), @busy.has(channel), point(@depth, outer, inner, channel))
}

spec fn Exits.is_same_on(self, channel: Channel, earlier: Exits) -> Bool {
  ends_on(@ends, channel) == ends_on(earlier.ends, channel)
    and @busy.has(channel) == earlier.busy.has(channel)
}

spec fn Exits.has_updated(
  self,
  channel: Channel,
  earlier: Exits,
  outer: [Changes],
  inner: Changes,
) -> Bool {
  here = point(earlier.depth, outer, inner, channel)
  updates(ends_on(earlier.ends, channel), ends_on(@ends, channel), @busy.has(channel), here)
}

spec fn has_items(open: [Stack]) -> Bool {
  any stack in open { stack != :empty }
}

// Whether an exit from this point would add nothing.
spec fn has_seen(ends: [Change], is_busy: Bool, here: Point) -> Bool {
  opaque
  is_busy == (here.drift.is_used and has_items(here.open))
    and (here.drift.is_undone_by(Way {}) or are_shifted(ends))
    and if here.drift.is_used {
      ends.size > 0 and every stack in here.open { stacks_in(ends).has(stack) }
    }
}

spec fn sums_up(change: Change?, here: Point) -> Bool {
  some(made) = change else return here.drift == (Drift {})
  made.listed == here.open
    and here.drift.is_used
    and if made.growth is :exactly(total) {
      here.drift.is_exact and here.drift.net == total
    } else {
      not here.drift.is_exact
    }
}

spec fn updates(earlier: [Change], ends: [Change], is_busy: Bool, here: Point) -> Bool {
  has_seen(ends, is_busy, here)
    and (ends.size > 0) == (earlier.size > 0 or here.drift.is_used)
    and are_shifted(ends) == (are_shifted(earlier) or not here.drift.is_undone_by(Way {}))
    and every stack: Stack {
      stacks_in(ends).has(stack)
        == (stacks_in(earlier).has(stack) or (here.drift.is_used and here.open.has(stack)))
    }
}

proof fn updated(ends: [Change], change: Change?, is_busy: Bool, here: Point) {
  require sums_up(change, here), is_busy == (change is some(end) and has_items(end.listed))
  claim updates(ends, with_end(ends, change), is_busy, here)
}

// Whether the trail has gained just an exit from this point, by the block at `at`.
spec fn records(at: Location, here: Point, before: Trail, after: Trail) -> Bool {
  is_used = here.drift.is_used
  after.is_used == (before.is_used or is_used)
    and after.is_shifted == (before.is_shifted or not here.drift.is_undone_by(Way {}))
    and (every stack: Stack {
      after.open.has(stack) == (before.open.has(stack) or (is_used and here.open.has(stack)))
    })
    and every place: Location {
      after.blamed.has(place)
        == (before.blamed.has(place) or (place == at and is_used and has_items(here.open)))
    }
}

// ---- What a trail has to gain from some exits

spec fn Trail.keeps(self, earlier: Trail) -> Bool {
  (@is_used or not earlier.is_used)
    and (every stack in earlier.open { @open.has(stack) })
    and every at in earlier.blamed { @blamed.has(at) }
}

// A way that hasn't used the channel since the Exits began isn't recorded.
spec fn is_idle(drift: Drift, exit: Exit) -> Bool { not drift.is_used and exit.way == (Way {}) }

spec fn is_tracked(all: [Exit], drift: Drift, is_using: Bool, before: Trail, after: Trail) -> Bool {
  after.keeps(before)
    and (not after.is_used or before.is_used or drift.is_used or is_using)
    and (after.is_used or every exit in all { is_idle(drift, exit) })
    and after.is_shifted
      == (before.is_shifted or any exit in all { not drift.is_undone_by(exit.way) })
}

spec fn is_covered(all: [Exit], drift: Drift, start: Stack, after: Trail) -> Bool {
  every exit in all {
    end = exit.way.end(start)
    is_idle(drift, exit) or (after.open.has(end) and (end == :empty or after.blamed.has(exit.at)))
  }
}

spec fn only_adds(all: [Exit], starts: [Stack], before: Trail, after: Trail) -> Bool {
  (every end in after.open {
    before.open.has(end) or any start in starts {
      any exit in all { end == exit.way.end(start) }
    }
  })
    and every at in after.blamed {
      before.blamed.has(at) or any start in starts {
        any exit in all { exit.at == at and exit.way.end(start) != :empty }
      }
    }
}

// Whether the two trails are right for the start and the end of the steps.
spec fn exits_agree(
  steps: [Step],
  channel: Channel,
  by: Leaving,
  from: Point,
  before: Trail,
  after: Trail,
) -> Bool {
  opaque
  all = ways.exits(steps, channel, by)
  is_tracked(all, from.drift, ways.uses(steps, channel), before, after)
    and (every start in from.open {
      if ways.fits(start, layout.lines(steps)) { is_covered(all, from.drift, start, after) }
    })
    and if not ways.is_tangled(steps, channel)
        and every start in from.open { ways.fits(start, layout.lines(steps)) } {
          only_adds(all, from.open, before, after)
        }
}

spec fn step_exits_agree(
  step: Step,
  channel: Channel,
  by: Leaving,
  from: Point,
  before: Trail,
  after: Trail,
) -> Bool {
  opaque
  all = ways.step_exits(step, channel, by)
  is_tracked(all, from.drift, ways.step_uses(step, channel), before, after)
    and (every start in from.open {
      if ways.fits(start, layout.step_lines(step)) { is_covered(all, from.drift, start, after) }
    })
    and if not ways.step_is_tangled(step, channel)
        and every start in from.open { ways.fits(start, layout.step_lines(step)) } {
          only_adds(all, from.open, before, after)
        }
}

spec fn branch_exits_agree(
  done: [Branch],
  channel: Channel,
  by: Leaving,
  line: Int,
  from: Point,
  before: Trail,
  after: Trail,
) -> Bool {
  opaque
  all = ways.branch_exits(done, channel, by)
  is_tracked(
    all,
    from.drift,
    any branch in done { ways.uses(branch.steps, channel) },
    before,
    after,
  )
    and (every start in from.open {
      if enters(start, done, line) { is_covered(all, from.drift, start, after) }
    })
    and if (every branch in done { not ways.is_tangled(branch.steps, channel) })
        and every start in from.open { enters(start, done, line) } {
          only_adds(all, from.open, before, after)
        }
}

// ---- Steps in turn

proof fn drift_in_turn(base: Drift, from: View, firsts: [Way], middle: View, second: Way) {
  require firsts.size > 0, all_grow(from.growth, firsts, middle.growth)
  require may_become(from.growth, firsts, middle.growth)
  claim middle.point(base).drift.is_undone_by(second)
    == every first in firsts { from.point(base).drift.is_undone_by(first.then(second)) }
}

proof fn tracked_in_turn(
  done: [Step],
  channel: Channel,
  earlier: [Exit],
  seconds: [Exit],
  is_using: Bool,
  base: Drift,
  from: View,
  middle: View,
  before: Trail,
  between: Trail,
  after: Trail,
) {
  require agrees(done, channel, from, middle)
  require is_tracked(earlier, from.point(base).drift, ways.uses(done, channel), before, between)
  require is_tracked(seconds, middle.point(base).drift, is_using, between, after)

  all = earlier + ways.each_then_exit(ways.through(done, channel), seconds)
  claim is_tracked(all, from.point(base).drift, ways.uses(done, channel) or is_using, before, after)

  firsts = ways.through(done, channel)
  later = ways.each_then_exit(firsts, seconds)
  (start, reached) = (from.point(base).drift, middle.point(base).drift)
  prove is_exact(done, channel, from, middle) and all_grow(from.growth, firsts, middle.growth)
  prove may_become(from.growth, firsts, middle.growth)
  prove every second in seconds {
    reached.is_undone_by(second.way)
      == every first in firsts { start.is_undone_by(first.then(second.way)) }
  } by {
    drift_in_turn(base, from, firsts, middle, second.way)
  }

  prove (any exit in later { not start.is_undone_by(exit.way) })
    == any second in seconds { not reached.is_undone_by(second.way) }
  prove after.is_used or every exit in later { is_idle(start, exit) }
}

proof fn covered_in_turn(
  firsts: [Way],
  seconds: [Exit],
  drift: Drift,
  reached: Drift,
  start: Stack,
  after: Trail,
) {
  require reached.is_used or (not drift.is_used and do_nothing(firsts))
  require every first in firsts { is_covered(seconds, reached, first.end(start), after) }
  claim is_covered(ways.each_then_exit(firsts, seconds), drift, start, after)

  prove every first in firsts {
    every second in seconds {
      first.then(second.way).end(start) == second.way.end(first.end(start))
    }
  } by {
    ways.then_runs_both(first, second.way, start)
  }
}

proof fn added_in_turn(
  starts: [Stack],
  firsts: [Way],
  middles: [Stack],
  seconds: [Exit],
  before: Trail,
  after: Trail,
) {
  require are_ends(middles, firsts, starts), only_adds(seconds, middles, before, after)
  claim only_adds(ways.each_then_exit(firsts, seconds), starts, before, after)

  prove every start in starts {
    every first in firsts {
      every second in seconds {
        first.then(second.way).end(start) == second.way.end(first.end(start))
      }
    }
  } by {
    ways.then_runs_both(first, second.way, start)
  }
}

proof fn both_added(
  earlier: [Exit],
  later: [Exit],
  starts: [Stack],
  before: Trail,
  between: Trail,
  after: Trail,
) {
  require only_adds(earlier, starts, before, between), only_adds(later, starts, between, after)
  claim only_adds(earlier + later, starts, before, after)
}

proof fn both_covered(
  earlier: [Exit],
  later: [Exit],
  drift: Drift,
  start: Stack,
  between: Trail,
  after: Trail,
) {
  require is_covered(earlier, drift, start, between), is_covered(later, drift, start, after)
  require after.keeps(between)
  claim is_covered(earlier + later, drift, start, after)
}

proof fn next_step_exits(
  done: [Step],
  step: Step,
  channel: Channel,
  by: Leaving,
  base: Drift,
  from: View,
  middle: View,
  before: Trail,
  between: Trail,
  after: Trail,
) {
  require agrees(done, channel, from, middle)
  require exits_agree(done, channel, by, from.point(base), before, between)
  require step_exits_agree(step, channel, by, middle.point(base), between, after)
  claim exits_agree(done + [step], channel, by, from.point(base), before, after)

  steps = done + [step]
  firsts = ways.through(done, channel)
  earlier = ways.exits(done, channel, by)
  seconds = ways.step_exits(step, channel, by)
  later = ways.each_then_exit(firsts, seconds)
  (drift, reached) = (from.point(base).drift, middle.point(base).drift)
  tracked_in_turn(
    done,
    channel,
    earlier,
    seconds,
    ways.step_uses(step, channel),
    base,
    from,
    middle,
    before,
    between,
    after,
  )
  prove every start in from.open {
    if ways.fits(start, layout.lines(steps)) { is_covered(earlier + later, drift, start, after) }
  } by {
    ways.fits_in_turn(done, step, channel, start)
    prove every first in firsts { middle.open.has(first.end(start)) }
    covered_in_turn(firsts, seconds, drift, reached, start, after)
    both_covered(earlier, later, drift, start, between, after)
  }

  prove ways.is_tangled(steps, channel)
    == (ways.is_tangled(done, channel) or ways.step_is_tangled(step, channel))
  if ways.is_tangled(steps, channel)
      or any start in from.open { not ways.fits(start, layout.lines(steps)) } {
    return
  }

  prove every start in from.open {
    ways.fits(start, layout.lines(done))
      and every way in firsts { ways.fits(way.end(start), layout.step_lines(step)) }
  } by {
    ways.fits_in_turn(done, step, channel, start)
  }

  added_in_turn(from.open, firsts, middle.open, seconds, between, after)
  both_added(earlier, later, from.open, before, between, after)
}

// ---- Blocks

proof fn next_branch_exits(
  done: [Branch],
  branch: Branch,
  channel: Channel,
  by: Leaving,
  line: Int,
  from: Point,
  before: Trail,
  between: Trail,
  after: Trail,
) {
  require branch_exits_agree(done, channel, by, line, from, before, between)
  require exits_agree(branch.steps, channel, by, from, between, after)
  claim branch_exits_agree(done + [branch], channel, by, line, from, before, after)

  branches = done + [branch]
  earlier = ways.branch_exits(done, channel, by)
  later = ways.exits(branch.steps, channel, by)
  prove is_tracked(
    earlier + later,
    from.drift,
    any each in branches { ways.uses(each.steps, channel) },
    before,
    after,
  )

  prove every start in from.open {
    if enters(start, branches, line) { is_covered(earlier + later, from.drift, start, after) }
  } by {
    both_covered(earlier, later, from.drift, start, between, after)
  }

  if (every each in branches { not ways.is_tangled(each.steps, channel) })
      and every start in from.open { enters(start, branches, line) } {
    both_added(earlier, later, from.open, before, between, after)
  }
}

// The block is one that its branches' exits pass through.
proof fn passed_exits(
  block: Block,
  channel: Channel,
  by: Leaving,
  from: Point,
  before: Trail,
  after: Trail,
) {
  require block.kind != by.kind() and not by.is_held_by(block.kind)
  require branch_exits_agree(block.branches, channel, by, block.at.line, from, before, after)
  claim step_exits_agree(:block(block), channel, by, from, before, after)

  prove every start in from.open {
    if ways.fits(start, layout.step_lines(:block(block))) {
      enters(start, block.branches, block.at.line)
    }
  } by {
    ways.fits_block(block, start)
  }
}

proof fn only_branch_exits(
  block: Block,
  channel: Channel,
  by: Leaving,
  from: Point,
  before: Trail,
  after: Trail,
) {
  require block.branches.size == 1, block.kind != by.kind() and not by.is_held_by(block.kind)
  require exits_agree(block.branches[0].steps, channel, by, from, before, after)
  claim step_exits_agree(:block(block), channel, by, from, before, after)

  passed_exits(block, channel, by, from, before, after)
}

proof fn recorded(at: Location, here: Point, before: Trail, after: Trail) {
  require records(at, here, before, after)

  all = [Exit { at, way: Way {} }]
  claim is_tracked(all, here.drift, false, before, after), only_adds(all, here.open, before, after)
  claim every start in here.open { is_covered(all, here.drift, start, after) }
}

// `from` and `last` are the views at the start and the end of the block's branch.
proof fn own_exits(
  block: Block,
  channel: Channel,
  by: Leaving,
  base: Drift,
  from: View,
  last: View,
  before: Trail,
  between: Trail,
  after: Trail,
) {
  require block.kind == by.kind(), agrees(block.branches[0].steps, channel, from, last)
  require exits_agree(block.branches[0].steps, channel, by, from.point(base), before, between)
  require records(block.at, last.point(base), between, after)
  claim step_exits_agree(:block(block), channel, by, from.point(base), before, after)

  (step, steps) = (Step.block(block), block.branches[0].steps)
  firsts = ways.through(steps, channel)
  earlier = ways.exits(steps, channel, by)
  seconds = [Exit { at: block.at, way: Way {} }]
  later = ways.each_then_exit(firsts, seconds)
  (drift, reached) = (from.point(base).drift, last.point(base).drift)
  ways.only_branch(block, channel)
  recorded(block.at, last.point(base), between, after)
  tracked_in_turn(steps, channel, earlier, seconds, false, base, from, last, before, between, after)
  prove every start in from.open {
    if ways.fits(start, layout.step_lines(step)) {
      is_covered(earlier + later, drift, start, after)
    }
  } by {
    prove every first in firsts { last.open.has(first.end(start)) }
    covered_in_turn(firsts, seconds, drift, reached, start, after)
  }

  if ways.step_is_tangled(step, channel)
      or any start in from.open { not ways.fits(start, layout.step_lines(step)) } {
    return
  }

  prove is_exact(steps, channel, from, last)
  added_in_turn(from.open, firsts, last.open, seconds, between, after)
  both_added(earlier, later, from.open, before, between, after)
}

// ---- What the ways that go on find in these blocks

proof fn whole_exit(block: Block, channel: Channel, from: View, change: Change?, to: View) {
  require block.kind is :break | :stop
  require branch_agrees(block.branches[0].steps, channel, from, change, to)
  claim step_agrees(:block(block), channel, from, to)

  (step, steps) = (Step.block(block), block.branches[0].steps)
  ways.only_branch(block, channel)
  prove every start in from.open { (Way {}).end(start) == start }

  prove is_exact(
    steps,
    channel,
    branch_view(from.open, none, from.faults),
    branch_view(from.open, change, to.faults),
  )
  prove are_ends(to.open, ways.through_step(step, channel), from.open)
}

// `breaks` are the ends that the loop's Exits has.
proof fn round_ends(
  block: Block,
  channel: Channel,
  from: View,
  change: Change?,
  breaks: [Change],
  blamed: [Location],
  to: View,
) {
  require block.kind == :loop, branch_agrees(block.branches[0].steps, channel, from, change, to)
  require exits_agree(
    block.branches[0].steps,
    channel,
    :by_break,
    Point { open: from.open, drift: Drift {} },
    Trail {},
    trail_of(breaks, blamed),
  )
  claim ends_agree(block, channel, from, with_end(breaks, change), to)

  (step, steps) = (Step.block(block), block.branches[0].steps)
  (ends, trail) = (with_end(breaks, change), trail_of(breaks, blamed))
  (entered, last) =
    (branch_view(from.open, none, from.faults), branch_view(from.open, change, to.faults))
  all = ways.through_step(step, channel)
  rounds = ways.through(steps, channel)
  exits = ways.exits(steps, channel, :by_break)
  ways.only_branch(block, channel)
  ways.through_loop(block, channel)
  prove is_exact(steps, channel, entered, last)
  prove is_tracked(exits, Drift {}, ways.uses(steps, channel), Trail {}, trail)
  round_growth(all, rounds, exits, change, breaks)
  prove if ends.size == 0 { do_nothing(all) } else { ways.step_uses(step, channel) }
  prove every start in from.open {
    if ways.fits(start, layout.step_lines(step)) { reach_ends(all, start, ends, true) }
  } by {
    prove is_covered(exits, Drift {}, start, trail)
    prove every way in rounds {
      way == (Way {}) or any end in ends { end.listed.has(way.end(start)) }
    }

    prove every exit in exits {
      exit.way == (Way {}) or any end in ends { end.listed.has(exit.way.end(start)) }
    }
  }

  prove every start in from.open {
    if ways.fits(start, layout.step_lines(step)) {
      are_found(block.branches, channel, start, to.faults)
    }
  }

  if ways.step_is_tangled(step, channel)
      or any start in from.open { not ways.fits(start, layout.step_lines(step)) } {
    return
  }

  prove only_adds(exits, from.open, Trail {}, trail)
  prove are_ends(trail.open, all, from.open)
  prove are_ends(last.open, rounds, from.open)
  prove every end in ends { are_ends(end.listed, all, from.open) }
  prove can_be_found(block.branches, channel, from, to)
}

proof fn round_growth(all: [Way], rounds: [Way], exits: [Exit], change: Change?, breaks: [Change]) {
  require rounds.size > 0, ways.are_through_loop(all, rounds, exits)
  require are_shifted(breaks) == any exit in exits { not (Drift {}).is_undone_by(exit.way) }

  own = branch_view([], change, []).growth

  require all_grow(:exactly(0), rounds, own), may_become(:exactly(0), rounds, own)

  growth = shared_growth(with_end(breaks, change), true)
  claim all_grow(:exactly(0), all, growth), growth != :varies or are_mixed(all)
}
