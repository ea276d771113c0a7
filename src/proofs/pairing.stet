// The main proof of the pairing. For one channel, it shows that the pairing misses nothing that
// src/ways.stet says can happen: it keeps every stack that a way can leave open, and lists or warns
// of every finding. It goes by steps, then alternatives, then parallel parts, to a whole diagram.
//
// The other files build on its View and its `agrees`:
// - exact_pairing.stet is the other half, that nothing more is found unless a par is tangled. The
//   two are proved together: `agrees` includes its `is_exact`, and the lemmas here call its lemmas.
// - exits.stet does both halves for the ways that leave early, and creates.stet for creates.
// - every_channel.stet states the lemmas for all channels at once. The code mostly cites those.

part of pairing

// All that the pairing knows about one channel, at one point in a branch.
spec data View { open: List<Stack>, growth: Growth, is_used: Bool, faults: List<Finding> }

spec fn Pairing.view(self, channel: Channel) -> View {
  branch_view(
    open_in(@outer_changes, channel),
    @changes.get(channel),
    create_faults(@busy_creates, channel) + faults_in(@channel_warnings, channel),
  )
}

// The view from a branch that began with `open`.
spec fn branch_view(open: [Stack], change: Change?, faults: [Finding]) -> View {
  some(made) = change else return View { open, growth: :exactly(0), is_used: false, faults }
  View { open: made.listed, growth: made.growth, is_used: true, faults }
}

spec fn open_in(outer: [Changes], channel: Channel) -> [Stack] {
  last = outer.last() else return [:empty]
  if last.get(channel) is some(change) {
    change.listed
  } else {
    open_in(outer[..outer.size - 1], channel)
  }
}

spec fn faults_in(warnings: [Warning], channel: Channel) -> [Finding] {
  claim every finding: Finding {
    result.has(finding) == ways.is_warned(warnings, channel, finding)
  }

  last = warnings.last() else return []
  earlier = faults_in(warnings[..warnings.size - 1], channel)
  if ways.finding_in(last, channel) is some(finding) { earlier + [finding] } else { earlier }
}

spec fn Fault.finding(self, at: Location) -> Finding {
  match self {
    :nothing_open => :nothing_open(at)
    :left_open => :left_open(at)
    :uneven => :uneven(at)
  }
}

spec fn Change.is_in(self, graph: Graph) -> Bool {
  graph.owns(@open) and graph.listed(@open) == @listed
}

spec fn are_in(changes: Changes, graph: Graph) -> Bool {
  every _, change in changes { change.is_in(graph) }
}

spec fn are_all_in(outcomes: Outcomes, graph: Graph) -> Bool {
  every _, ends in outcomes {
    ends.size > 0 and every end in ends { end.is_in(graph) }
  }
}

spec fn ends_on(outcomes: Outcomes, channel: Channel) -> [Change] {
  if outcomes.get(channel) is some(ends) { ends } else { [] }
}

spec fn with_end(ends: [Change], change: Change?) -> [Change] {
  if change is some(end) { ends + [end] } else { ends }
}

// Whether this is a later state of the same branch.
spec fn Pairing.continues(self, earlier: Pairing) -> Bool {
  @graph.extends(earlier.graph)
    and identical(@outer_changes, earlier.outer_changes)
    and @watchers.breaks.depth == earlier.watchers.breaks.depth
    and @watchers.stops.depth == earlier.watchers.stops.depth
}

// Whether no exit has been added since.
spec fn Pairing.keeps_exits(self, earlier: Pairing) -> Bool {
  identical(@watchers.breaks.ends, earlier.watchers.breaks.ends)
    and @watchers.breaks.culprits == earlier.watchers.breaks.culprits
    and identical(@watchers.stops.ends, earlier.watchers.stops.ends)
    and @watchers.stops.culprits == earlier.watchers.stops.culprits
}

spec fn Pairing.only_changed(self, channel: Channel, earlier: Pairing) -> Bool {
  @continues(earlier)
    and @keeps_exits(earlier)
    and every other: Channel { other == channel or @view(other) == earlier.view(other) }
}

// Whether the view has moved on by one step that has this growth.
spec fn View.follows(self, from: View, growth: Growth) -> Bool {
  @is_used and match @growth {
    :exactly(total) => from.growth is :exactly(a) and growth is :exactly(b) and total == a + b
    :cleared => from.growth is :cleared or growth is :cleared
    :varies => from.growth != :cleared
      and growth != :cleared
      and (from.growth == :varies or growth == :varies)
  }
}

// Whether a branch's growth can go from `before` to `after` on this way.
spec fn grows(before: Growth, way: Way, after: Growth) -> Bool {
  match after {
    :exactly(total) => before is :exactly(so_far)
      and not way.clears
      and total == so_far + way.opened.size() - way.closed
    :cleared => before is :cleared or way.clears
    :varies => true
  }
}

spec fn all_grow(before: Growth, all: [Way], after: Growth) -> Bool {
  every way in all { grows(before, way, after) }
}

spec fn keeps(faults: [Finding], earlier: [Finding]) -> Bool {
  every fault in earlier { faults.has(fault) }
}

spec fn do_nothing(all: [Way]) -> Bool {
  every way in all { way == (Way {}) }
}

// ---- Steps in turn

// Whether the two views are right for the start and the end of the steps.
spec fn agrees(steps: [Step], channel: Channel, from: View, to: View) -> Bool {
  opaque
  all = ways.through(steps, channel)
  keeps(to.faults, from.faults)
    and is_exact(steps, channel, from, to)
    and all_grow(from.growth, all, to.growth)
    and (to.is_used or (not from.is_used and do_nothing(all)))
    and every start in from.open {
      if ways.fits(start, layout.lines(steps)) {
        (every way in all { to.open.has(way.end(start)) }) and every finding: Finding {
          if ways.finds(steps, channel, start, finding) {
            ways.lists(steps, channel, finding) or to.faults.has(finding)
          }
        }
      }
    }
}

spec fn step_agrees(step: Step, channel: Channel, from: View, to: View) -> Bool {
  opaque
  all = ways.through_step(step, channel)
  keeps(to.faults, from.faults)
    and step_is_exact(step, channel, from, to)
    and all_grow(from.growth, all, to.growth)
    and (to.is_used or (not from.is_used and do_nothing(all)))
    and every start in from.open {
      if ways.fits(start, layout.step_lines(step)) {
        (every way in all { to.open.has(way.end(start)) }) and every finding: Finding {
          if ways.step_finds(step, channel, start, finding) {
            ways.step_lists(step, channel, finding) or to.faults.has(finding)
          }
        }
      }
    }
}

proof fn no_steps(channel: Channel, view: View) {
  about agrees([], channel, view, view)
  claim agrees([], channel, view, view)
}

proof fn next_step(done: [Step], step: Step, channel: Channel, from: View, middle: View, to: View) {
  about agrees(done, channel, from, middle), step_agrees(step, channel, middle, to)

  require agrees(done, channel, from, middle), step_agrees(step, channel, middle, to)

  claim agrees(done + [step], channel, from, to)

  exact_next_step(done, step, channel, from, middle, to)
  steps = done + [step]
  firsts = ways.through(done, channel)
  seconds = ways.through_step(step, channel)
  prove steps[..steps.size - 1] == done
  prove ways.through(steps, channel) == ways.each_then_each(firsts, seconds)
  prove every start in from.open {
    if ways.fits(start, layout.lines(steps)) {
      ways.fits(start, layout.lines(done))
        and every way in firsts { ways.fits(way.end(start), layout.step_lines(step)) }
    }
  } by {
    ways.fits_in_turn(done, step, channel, start)
  }

  prove every start in from.open {
    every first in firsts {
      every second in seconds {
        first.then(second).end(start) == second.end(first.end(start))
      }
    }
  } by {
    ways.then_runs_both(first, second, start)
  }
}

// ---- A step that isn't a block

spec fn opens(at: Location, from: View, to: View) -> Bool {
  to.follows(from, :exactly(1))
    and to.faults == from.faults
    and stacks.is_pushed(to.open, from.open, at)
}

spec fn closes(at: Location, items: [Location], from: View, to: View) -> Bool {
  to.follows(from, :exactly(-1))
    and stacks.is_popped(to.open, from.open)
    and to.faults
      == (if from.open.has(:empty) { from.faults + [:nothing_open(at)] } else { from.faults })
    and every item: Location {
      items.has(item) == any stack in from.open { stack.top() == item }
    }
}

spec fn acts(step: Step, channel: Channel, from: View, to: View) -> Bool {
  match ways.act(step, channel) {
    :opens => opens(step.at(), from, to)
    :closes => closes(step.at(), ways.paired_with(step), from, to)
    :clears => from.open.size > 0
      and to.follows(from, :cleared)
      and to.faults == from.faults
      and to.open == [:empty]
    :nothing if step is :event(event) and event.kind is :create =>
      creates(event.at, event.participant, channel, from, to)
    :nothing => to == from
  }
}

proof fn simple_step(step: Step, channel: Channel, from: View, to: View) {
  require step is not :block(_), acts(step, channel, from, to)

  claim step_agrees(step, channel, from, to)

  exact_simple_step(step, channel, from, to)
}

// ---- Alternatives

// Whether the branches of a block at `line` could come next, when the stack is what's open.
spec fn enters(start: Stack, branches: [Branch], line: Int) -> Bool {
  start.is_older_than(line) and every branch in branches { ways.is_inside(branch.steps, line) }
}

// `ends` are the changes that the alternatives made, and `to` only differs from `from` in its
// faults.
spec fn alternatives_agree(
  done: [Branch],
  channel: Channel,
  line: Int,
  from: View,
  ends: [Change],
  to: View,
) -> Bool {
  opaque
  faults = to.faults
  all = ways.through_one(done, channel)
  to == (View { ..from, faults })
    and alternatives_are_exact(done, channel, line, from, ends, to)
    and ends.size <= done.size
    and keeps(faults, from.faults)
    and (ends.size > 0 or do_nothing(all))
    and (every way in all {
      (ends.size < done.size and way == (Way {}))
        or any end in ends { grows(:exactly(0), way, end.growth) }
    })
    and every start in from.open {
      if enters(start, done, line) {
        (every way in all { ways.splits(way, start, line) })
          and reach_ends(all, start, ends, ends.size < done.size)
          and are_found(done, channel, start, faults)
      }
    }
}

// A branch's change isn't applied, so `to` only differs from `from` in its faults.
spec fn branch_agrees(
  steps: [Step],
  channel: Channel,
  from: View,
  change: Change?,
  to: View,
) -> Bool {
  to == (View { ..from, faults: to.faults })
    and agrees(
      steps,
      channel,
      branch_view(from.open, none, from.faults),
      branch_view(from.open, change, to.faults),
    )
}

spec fn are_equivalent(change: Change?, other: Change?) -> Bool {
  some(made) = change else return other is none
  other is some(twin) and made.growth == twin.growth and stacks.are_same(made.listed, twin.listed)
}

proof fn next_alternative(
  done: [Branch],
  branch: Branch,
  channel: Channel,
  line: Int,
  from: View,
  ends: [Change],
  middle: View,
  change: Change?,
  to: View,
) {
  require alternatives_agree(done, channel, line, from, ends, middle)
  require branch_agrees(branch.steps, channel, middle, change, to)

  claim alternatives_agree(done + [branch], channel, line, from, with_end(ends, change), to)

  exact_next_alternative(done, branch, channel, line, from, ends, middle, change, to)
  branches = done + [branch]

  prove ways.through_one(branches, channel)
    == ways.through_one(done, channel) + ways.through(branch.steps, channel)
  prove every start in from.open {
    if enters(start, branches, line) {
      enters(start, done, line)
        and ways.fits(start, layout.lines(branch.steps))
        and every way in ways.through(branch.steps, channel) { ways.splits(way, start, line) }
    }
  } by {
    ways.fits_branch(branch.steps, channel, start, line)
  }
}

spec fn joins_alternatives(block: Block, ends: [Change], from: View, to: View) -> Bool {
  opaque
  if ends.size == 0 { return to == from }
  may_idle = block.branches.size == 1 or ends.size < block.branches.size
  growth = shared_growth(ends, may_idle)
  to.follows(from, growth)
    and to.faults
      == (if is_even(to.open, block.at.line, growth) {
        from.faults
      } else {
        from.faults + [:uneven(block.at)]
      })
    and every stack: Stack {
      to.open.has(stack)
        == ((may_idle and from.open.has(stack)) or any end in ends { end.listed.has(stack) })
    }
}

spec fn shared_growth(ends: [Change], may_idle: Bool) -> Growth {
  first = ends.first() else return :exactly(0)
  is_shared = (not may_idle or first.growth == :exactly(0))
    and every end in ends { end.growth == first.growth }
  if is_shared { first.growth } else { :varies }
}

spec fn is_even(open: [Stack], line: Int, growth: Growth) -> Bool {
  every stack in open {
    not stack.has_top_since(line) and (growth != :varies or stack == :empty)
  }
}

spec fn reach_ends(all: [Way], start: Stack, ends: [Change], may_idle: Bool) -> Bool {
  every way in all {
    (may_idle and way == (Way {})) or any end in ends { end.listed.has(way.end(start)) }
  }
}

spec fn are_found(branches: [Branch], channel: Channel, start: Stack, faults: [Finding]) -> Bool {
  every branch in branches {
    every finding: Finding {
      if ways.finds(branch.steps, channel, start, finding) {
        ways.lists(branch.steps, channel, finding) or faults.has(finding)
      }
    }
  }
}

// Whether `ends` are right for all the ways that get to the end of an alt, an opt or a loop.
spec fn ends_agree(block: Block, channel: Channel, from: View, ends: [Change], to: View) -> Bool {
  opaque
  step = Step.block(block)
  all = ways.through_step(step, channel)
  may_idle = block.branches.size == 1 or ends.size < block.branches.size
  growth = shared_growth(ends, may_idle)
  to == (View { ..from, faults: to.faults })
    and keeps(to.faults, from.faults)
    and (if ends.size == 0 { do_nothing(all) } else { ways.step_uses(step, channel) })
    and (not may_idle or all.has(Way {}))
    and all_grow(:exactly(0), all, growth)
    and (growth != :varies or are_mixed(all))
    and (every start in from.open {
      if ways.fits(start, layout.step_lines(step)) {
        reach_ends(all, start, ends, may_idle)
          and are_found(block.branches, channel, start, to.faults)
      }
    })
    and if not ways.step_is_tangled(step, channel)
        and every start in from.open { ways.fits(start, layout.step_lines(step)) } {
          (every end in ends { are_ends(end.listed, all, from.open) })
            and can_be_found(block.branches, channel, from, to)
        }
}

proof fn alternative_ends(block: Block, channel: Channel, from: View, ends: [Change], to: View) {
  require block.kind is :alt | :opt
  require alternatives_agree(block.branches, channel, block.at.line, from, ends, to)
  claim ends_agree(block, channel, from, ends, to)

  step = Step.block(block)
  all = ways.through_step(step, channel)
  may_idle = block.branches.size == 1 or ends.size < block.branches.size
  prove alternatives_are_exact(block.branches, channel, block.at.line, from, ends, to)
  prove every start in from.open {
    if ways.fits(start, layout.step_lines(step)) { enters(start, block.branches, block.at.line) }
  } by {
    ways.fits_block(block, start)
  }

  shared_growth_varies(ends, may_idle, all)
  prove all_grow(:exactly(0), all, shared_growth(ends, may_idle))
  prove every start in from.open {
    if ways.fits(start, layout.step_lines(step)) {
      reach_ends(all, start, ends, may_idle)
        and are_found(block.branches, channel, start, to.faults)
    }
  }
}

proof fn whole_choice(
  block: Block,
  channel: Channel,
  from: View,
  ends: [Change],
  middle: View,
  to: View,
) {
  require block.kind != :par, ends_agree(block, channel, from, ends, middle)
  require joins_alternatives(block, ends, middle, to)

  claim step_agrees(:block(block), channel, from, to)

  step = Step.block(block)
  all = ways.through_step(step, channel)
  prove every start in from.open {
    if ways.fits(start, layout.step_lines(step)) {
      every way in all { to.open.has(way.end(start)) }
    }
  }

  if ends.size > 0 {
    prove every start in from.open {
      if ways.fits(start, layout.step_lines(step)) and ways.differ(all, start) {
        to.faults.has(:uneven(block.at))
      }
    } by {
      ways.block_splits(block, channel, start)
    }
  }

  exact_choice(block, channel, from, ends, middle, to)
}

// ---- Parallel parts

// Each pile that the parts' own items may make.
spec fn piles(ends: [Change], line: Int) -> [Stack] {
  last = ends.last() else return [:empty]
  restacked(last.listed, line, piles(ends[..ends.size - 1], line))
}

spec fn restacked(set: [Stack], line: Int, bases: [Stack]) -> [Stack] {
  opaque

  claim stacks.is_restacked(result, set, line, bases)

  last = set.last() else return []
  restacked(set[..set.size - 1], line, bases) + bases.map(base => last.since(line).above(base))
}

spec fn is_piled(after: [Stack], tops: [Stack], bases: [Stack]) -> Bool {
  (every top in tops {
    every base in bases { after.has(top.above(base)) }
  })
    and every end in after {
      any top in tops {
        any base in bases { end == top.above(base) }
      }
    }
}

proof fn next_pile(
  after: [Stack],
  before: [Stack],
  ends: [Change],
  end: Change,
  line: Int,
  bases: [Stack],
) {
  require is_piled(before, piles(ends, line), bases),
    stacks.is_restacked(after, end.listed, line, before)
  claim is_piled(after, piles(ends + [end], line), bases)

  prove (ends + [end])[..ends.size] == ends
  prove piles(ends + [end], line) == restacked(end.listed, line, piles(ends, line))
  prove every stack in end.listed {
    every top in piles(ends, line) {
      every base in bases {
        stack.since(line).above(top).above(base) == stack.since(line).above(top.above(base))
      }
    }
  } by {
    plain_stack.above_twice(stack.since(line), top, base)
  }
}

// `ends` are the changes that the parts made, and `to` only has what they left of the older items.
spec fn parts_agree(
  done: [Branch],
  channel: Channel,
  line: Int,
  from: View,
  ends: [Change],
  to: View,
) -> Bool {
  opaque
  all = ways.through_parts(done, channel)
  keeps(to.faults, from.faults)
    and parts_are_exact(done, channel, line, from, ends, to)
    and all_grow(from.growth, all, to.growth)
    and to.is_used == (from.is_used or ends.size > 0)
    and (ends.size > 0 or do_nothing(all))
    and every start in from.open {
      if enters(start, done, line) {
        (every way in all { is_set_aside(way, start, line, ends, to.open) })
          and every finding: Finding {
            if ways.parts_find(done, channel, start, finding) {
              to.faults.has(finding)
                or any part in done { ways.lists(part.steps, channel, finding) }
            }
          }
      }
    }
}

spec fn is_set_aside(way: Way, start: Stack, line: Int, ends: [Change], open: [Stack]) -> Bool {
  open.has(way.leftover(start))
    and piles(ends, line).has(way.opened)
    and (ends.size != 1 or ends[0].listed.has(way.end(start)))
}

spec fn sets_aside(change: Change?, line: Int, from: View, to: View) -> Bool {
  some(end) = change else return to == from
  to.follows(from, end.growth)
    and to.faults == from.faults
    and stacks.is_below(to.open, end.listed, line)
}

proof fn next_part(
  done: [Branch],
  part: Branch,
  channel: Channel,
  line: Int,
  from: View,
  ends: [Change],
  middle: View,
  change: Change?,
  followed: View,
  to: View,
) {
  require parts_agree(done, channel, line, from, ends, middle)
  require branch_agrees(part.steps, channel, middle, change, followed)
  require sets_aside(change, line, followed, to)

  claim parts_agree(done + [part], channel, line, from, with_end(ends, change), to)

  exact_next_part(done, part, channel, line, from, ends, middle, change, followed, to)
  parts = done + [part]
  firsts = ways.through_parts(done, channel)
  seconds = ways.through(part.steps, channel)
  prove parts[..parts.size - 1] == done
  prove ways.through_parts(parts, channel) == ways.each_alongside_each(firsts, seconds)
  prove every start in from.open {
    if enters(start, parts, line) {
      enters(start, done, line) and ways.is_inside(part.steps, line)
    }
  }

  prove every start in from.open {
    every first in firsts {
      if enters(start, parts, line) {
        middle.open.has(first.leftover(start))
          and ways.fits(first.leftover(start), layout.lines(part.steps))
          and every second in seconds { ways.splits(second, first.leftover(start), line) }
      }
    }
  } by {
    ways.fits_branch(part.steps, channel, first.leftover(start), line)
  }

  prove every start in from.open {
    every first in firsts {
      every second in seconds {
        if enters(start, parts, line) {
          is_set_aside(first.alongside(second), start, line, with_end(ends, change), to.open)
        }
      }
    }
  } by {
    next_set_aside(first, second, start, line, ends, middle.open, change, to.open)
  }

  prove every finding: Finding {
    if ways.lists(part.steps, channel, finding)
        or any each in done { ways.lists(each.steps, channel, finding) } {
      any each in parts { ways.lists(each.steps, channel, finding) }
    }
  }
}

proof fn next_set_aside(
  first: Way,
  second: Way,
  start: Stack,
  line: Int,
  ends: [Change],
  before: [Stack],
  change: Change?,
  after: [Stack],
) {
  require is_set_aside(first, start, line, ends, before), ends.size > 0 or first == (Way {})
  require ways.splits(second, first.leftover(start), line)
  require if change is some(end) {
    end.listed.has(second.end(first.leftover(start))) and stacks.is_below(after, end.listed, line)
  } else {
    second == (Way {}) and after == before
  }

  claim is_set_aside(first.alongside(second), start, line, with_end(ends, change), after)

  ways.alongside_leaves(first, second, start)
}

spec fn joins_parts(ends: [Change], line: Int, from: View, to: View) -> Bool {
  opaque
  if ends.size == 0 { return to == from }
  to.follows(from, :exactly(0))
    and to.faults == from.faults
    and if ends.size == 1 {
      to.open == ends[0].listed
    } else {
      is_piled(to.open, piles(ends, line), from.open)
    }
}

proof fn whole_par(
  block: Block,
  channel: Channel,
  from: View,
  ends: [Change],
  middle: View,
  to: View,
) {
  require block.kind == :par,
    parts_agree(block.branches, channel, block.at.line, from, ends, middle)
  require joins_parts(ends, block.at.line, middle, to)

  claim step_agrees(:block(block), channel, from, to)

  exact_par(block, channel, from, ends, middle, to)
  prove every start in from.open {
    if ways.fits(start, layout.step_lines(:block(block))) {
      enters(start, block.branches, block.at.line)
    }
  } by {
    ways.fits_block(block, start)
  }
}

// ---- A whole diagram

// Whether `to` has the faults of `from`, and one for each of these items.
spec fn warns_of(items: [Location], from: [Finding], to: [Finding]) -> Bool {
  every finding: Finding {
    to.has(finding) == (from.has(finding) or (finding is :left_open(at) and items.has(at)))
  }
}

spec fn finishes(ends: [Change], from: [Finding], to: [Finding]) -> Bool {
  every finding: Finding {
    to.has(finding)
      == (from.has(finding) or (finding is :left_open(at) and hold(stacks_in(ends), at)))
  }
}

spec fn hold(open: [Stack], item: Location) -> Bool {
  any stack in open { stack.has(item) }
}

// Whether the trail is right for the ways that leave a whole diagram.
spec fn ends_early(steps: [Step], channel: Channel, by: Leaving, trail: Trail) -> Bool {
  exits_agree(steps, channel, by, Point { open: [:empty], drift: Drift {} }, Trail {}, trail)
}

proof fn whole_trail(steps: [Step], channel: Channel, by: Leaving, trail: Trail) {
  require ends_early(steps, channel, by, trail), layout.go_down(layout.lines(steps))

  all = ways.exits(steps, channel, by)
  claim every exit in all {
    exit.way.opened == :empty or (trail.open.has(exit.way.opened) and trail.blamed.has(exit.at))
  }

  claim ways.is_tangled(steps, channel) or every stack in trail.open {
    any exit in all { stack == exit.way.opened }
  }

  claim ways.is_tangled(steps, channel) or every at in trail.blamed {
    any exit in all { exit.at == at and exit.way.opened != :empty }
  }
}

proof fn whole_diagram(
  steps: [Step],
  channel: Channel,
  change: Change?,
  followed: View,
  stops: Trail,
  breaks: Trail,
  ends: [Change],
  faults: [Finding],
  found: [Warning],
) {
  require branch_agrees(steps, channel, branch_view([:empty], none, []), change, followed)
  require ends_early(steps, channel, :by_stop, stops), ends_early(steps, channel, :by_break, breaks)
  require every stack: Stack {
    stacks_in(ends).has(stack)
      == (stops.open.has(stack)
        or breaks.open.has(stack)
        or (change is some(end) and end.listed.has(stack)))
  }

  require finishes(ends, followed.faults, faults), layout.go_down(layout.lines(steps))
  require every finding: Finding {
    finding is :open_at_create(_, _)
      or faults.has(finding) == ways.is_warned(found, channel, finding)
  }

  claim ways.is_reported_rightly(steps, found, channel)

  prove ways.fits(:empty, layout.lines(steps))
  prove every way in ways.through(steps, channel) {
    way.opened == :empty or (change is some(end) and end.listed.has(way.opened))
  } by {
    prove way.end(:empty) == way.opened
  }

  whole_trail(steps, channel, :by_stop, stops)
  whole_trail(steps, channel, :by_break, breaks)

  prove every at: Location {
    if ways.may_stay_open(steps, channel, at) { hold(stacks_in(ends), at) }
  }

  if ways.is_tangled(steps, channel) { return }

  prove is_exact(
    steps,
    channel,
    branch_view([:empty], none, []),
    branch_view([:empty], change, followed.faults),
  )
  if change is some(end) {
    prove every stack in end.listed {
      any way in ways.through(steps, channel) { stack == way.opened }
    }
  }

  prove every at: Location {
    if hold(stacks_in(ends), at) { ways.may_stay_open(steps, channel, at) }
  }
}
