// The half of the pairing's proof which shows that it finds no more than can happen.

part of pairing

// Whether each stack in `open` is the end of one of the ways from one of the starts.
spec fn are_ends(open: [Stack], all: [Way], starts: [Stack]) -> Bool {
  every end in open {
    any start in starts {
      any way in all { end == way.end(start) }
    }
  }
}

spec fn is_new(finding: Finding, from: View, to: View) -> Bool {
  to.faults.has(finding) and not from.faults.has(finding)
}

// Whether the ways really differ in their growth.
spec fn are_mixed(all: [Way]) -> Bool {
  any first in all {
    any second in all {
      not first.clears and (second.clears or net(first) != net(second))
    }
  }
}

spec fn net(way: Way) -> Int { way.opened.size() - way.closed }

// Whether a growth that varies has a reason to.
spec fn may_become(before: Growth, all: [Way], after: Growth) -> Bool {
  after != :varies
    or (before != :cleared
      and (any way in all { not way.clears })
      and (before == :varies or are_mixed(all)))
}

spec fn adds_up(first: Way, second: Way, both: Way) -> Bool {
  both.clears == (first.clears or second.clears)
    and (both.clears or net(both) == net(first) + net(second))
}

proof fn growth_in_turn(
  before: Growth,
  firsts: [Way],
  middle: Growth,
  seconds: [Way],
  after: Growth,
  all: [Way],
) {
  require firsts.size > 0, all_grow(before, firsts, middle)
  require may_become(before, firsts, middle), may_become(middle, seconds, after)
  require every first in firsts {
    every second in seconds {
      any both in all { adds_up(first, second, both) }
    }
  }

  claim may_become(before, all, after)
}

spec fn is_exact(steps: [Step], channel: Channel, from: View, to: View) -> Bool {
  opaque
  (from.is_used or not to.is_used or ways.uses(steps, channel))
    and may_become(from.growth, ways.through(steps, channel), to.growth)
    and if not ways.is_tangled(steps, channel)
        and every start in from.open { ways.fits(start, layout.lines(steps)) } {
          are_ends(to.open, ways.through(steps, channel), from.open) and every finding: Finding {
            if ways.lists(steps, channel, finding) or is_new(finding, from, to) {
              any start in from.open { ways.finds(steps, channel, start, finding) }
            }
          }
        }
}

spec fn step_is_exact(step: Step, channel: Channel, from: View, to: View) -> Bool {
  opaque
  (from.is_used or not to.is_used or ways.step_uses(step, channel))
    and may_become(from.growth, ways.through_step(step, channel), to.growth)
    and if not ways.step_is_tangled(step, channel)
        and every start in from.open { ways.fits(start, layout.step_lines(step)) } {
          are_ends(to.open, ways.through_step(step, channel), from.open)
            and every finding: Finding {
              if ways.step_lists(step, channel, finding) or is_new(finding, from, to) {
                any start in from.open { ways.step_finds(step, channel, start, finding) }
              }
            }
        }
}

proof fn exact_next_step(
  done: [Step],
  step: Step,
  channel: Channel,
  from: View,
  middle: View,
  to: View,
) {
  require is_exact(done, channel, from, middle), step_is_exact(step, channel, middle, to)
  require all_grow(from.growth, ways.through(done, channel), middle.growth)
  claim is_exact(done + [step], channel, from, to)

  steps = done + [step]
  firsts = ways.through(done, channel)
  seconds = ways.through_step(step, channel)
  prove steps[..steps.size - 1] == done and steps[done.size] == step
  prove every first in firsts {
    every second in seconds { adds_up(first, second, first.then(second)) }
  }

  growth_in_turn(
    from.growth,
    firsts,
    middle.growth,
    seconds,
    to.growth,
    ways.through(steps, channel),
  )
  prove ways.is_tangled(steps, channel)
    == (ways.is_tangled(done, channel) or ways.step_is_tangled(step, channel))
  if ways.is_tangled(steps, channel)
      or any start in from.open { not ways.fits(start, layout.lines(steps)) } {
    return
  }

  prove every start in from.open {
    ways.fits(start, layout.lines(done))
      and every way in firsts { ways.fits(way.end(start), layout.step_lines(step)) }
  } by {
    ways.fits_in_turn(done, step, channel, start)
  }

  ends_in_turn(from.open, firsts, middle.open, seconds, to.open)
}

proof fn ends_in_turn(
  starts: [Stack],
  firsts: [Way],
  middles: [Stack],
  seconds: [Way],
  ends: [Stack],
) {
  require are_ends(middles, firsts, starts), are_ends(ends, seconds, middles)
  claim are_ends(ends, ways.each_then_each(firsts, seconds), starts)

  prove every start in starts {
    every first in firsts {
      every second in seconds {
        first.then(second).end(start) == second.end(first.end(start))
      }
    }
  } by {
    ways.then_runs_both(first, second, start)
  }
}

proof fn exact_simple_step(step: Step, channel: Channel, from: View, to: View) {
  require step is not :block(_), acts(step, channel, from, to)
  claim step_is_exact(step, channel, from, to)

  way = ways.through_step(step, channel)[0]
  prove every end in to.open {
    any start in from.open { end == way.end(start) }
  }
}

// ---- Alternatives

spec fn are_followed_exactly(branches: [Branch], channel: Channel, line: Int, from: View) -> Bool {
  (every branch in branches { not ways.is_tangled(branch.steps, channel) })
    and every start in from.open { enters(start, branches, line) }
}

// Whether one of the ways has this growth, or they really differ.
spec fn is_growth_of(growth: Growth, all: [Way]) -> Bool {
  if growth == :varies {
    are_mixed(all)
  } else {
    any way in all { grows(:exactly(0), way, growth) }
  }
}

spec fn alternatives_are_exact(
  done: [Branch],
  channel: Channel,
  line: Int,
  from: View,
  ends: [Change],
  to: View,
) -> Bool {
  opaque
  all = ways.through_one(done, channel)
  (ends.size == 0 or any branch in done { ways.uses(branch.steps, channel) })
    and (ends.size >= done.size or all.has(Way {}))
    and (every end in ends { is_growth_of(end.growth, all) })
    and if are_followed_exactly(done, channel, line, from) {
      (every end in ends { are_ends(end.listed, all, from.open) })
        and can_be_found(done, channel, from, to)
    }
}

// Whether all that was reported in the branches happens from one of the starts.
spec fn can_be_found(branches: [Branch], channel: Channel, from: View, to: View) -> Bool {
  every finding: Finding {
    if is_new(finding, from, to)
        or any branch in branches { ways.lists(branch.steps, channel, finding) } {
      any start in from.open {
        any branch in branches { ways.finds(branch.steps, channel, start, finding) }
      }
    }
  }
}

proof fn exact_next_alternative(
  done: [Branch],
  branch: Branch,
  channel: Channel,
  line: Int,
  from: View,
  ends: [Change],
  middle: View,
  change: Change?,
  to: View,
) {
  require alternatives_are_exact(done, channel, line, from, ends, middle), middle.open == from.open
  require branch_agrees(branch.steps, channel, middle, change, to)
  claim alternatives_are_exact(done + [branch], channel, line, from, with_end(ends, change), to)

  branches = done + [branch]
  all = ways.through_one(branches, channel)
  latest = ways.through(branch.steps, channel)
  prove all == ways.through_one(done, channel) + latest
  prove every end in ends { is_growth_of(end.growth, all) }
  if change is some(end) {
    prove grows(:exactly(0), latest[0], end.growth) and is_growth_of(end.growth, latest)
  }

  if not are_followed_exactly(branches, channel, line, from) { return }

  prove are_followed_exactly(done, channel, line, from)
  prove every start in from.open { ways.fits(start, layout.lines(branch.steps)) }

  prove every end in ends { are_ends(end.listed, all, from.open) }
  if change is some(end) { prove are_ends(end.listed, all, from.open) }
}

proof fn exact_choice(
  block: Block,
  channel: Channel,
  from: View,
  ends: [Change],
  middle: View,
  to: View,
) {
  require block.kind != :par, ends_agree(block, channel, from, ends, middle)
  require joins_alternatives(block, ends, middle, to)
  claim step_is_exact(:block(block), channel, from, to)

  step = Step.block(block)
  all = ways.through_step(step, channel)
  may_idle = block.branches.size == 1 or ends.size < block.branches.size
  growth = shared_growth(ends, may_idle)
  if ways.step_is_tangled(step, channel)
      or any start in from.open { not ways.fits(start, layout.step_lines(step)) } {
    return
  }

  prove every start in from.open { start == (Way {}).end(start) }
  prove every end in ends {
    are_ends(end.listed, ways.through_step(step, channel), from.open)
  }

  prove are_ends(to.open, ways.through_step(step, channel), from.open)
  if ends.size == 0 or is_even(to.open, block.at.line, growth) { return }

  prove every start in from.open {
    every way in all { ways.splits(way, start, block.at.line) }
  } by {
    ways.block_splits(block, channel, start)
  }

  if any way in all { way.opened != :empty } {
    ways.opening_is_uneven(block, channel, from.open[0])
  }

  uneven_ways(all, from.open, to.open, block.at.line, growth)
}

proof fn shared_growth_varies(ends: [Change], may_idle: Bool, all: [Way]) {
  require every end in ends { is_growth_of(end.growth, all) }, not may_idle or all.has(Way {})
  claim shared_growth(ends, may_idle) != :varies or are_mixed(all)
}

proof fn uneven_ways(all: [Way], starts: [Stack], open: [Stack], line: Int, growth: Growth) {
  require not is_even(open, line, growth),
    are_ends(open, all, starts),
    growth != :varies or are_mixed(all)
  require every start in starts {
    every way in all { ways.splits(way, start, line) }
  }

  require ways.open_differently(all) or every way in all { way.opened == :empty }
  claim any start in starts { ways.differ(all, start) }
}

// ---- Parallel parts

spec fn are_leftovers(open: [Stack], all: [Way], starts: [Stack]) -> Bool {
  every end in open {
    any start in starts {
      any way in all { end == way.leftover(start) }
    }
  }
}

spec fn are_steady(parts: [Branch], channel: Channel) -> Bool {
  every part in parts { not ways.open_differently(ways.through(part.steps, channel)) }
}

spec fn is_only_pile(tops: [Stack], all: [Way]) -> Bool {
  every top in tops {
    every way in all { top == way.opened }
  }
}

// Whether the older items, and the parts' own, are only those that the ways leave.
spec fn are_set_aside(
  all: [Way],
  starts: [Stack],
  line: Int,
  ends: [Change],
  older: [Stack],
  is_steady: Bool,
) -> Bool {
  opaque
  are_leftovers(older, all, starts)
    and (ends.size != 1 or are_ends(ends[0].listed, all, starts))
    and (not is_steady or is_only_pile(piles(ends, line), all))
}

spec fn parts_are_exact(
  done: [Branch],
  channel: Channel,
  line: Int,
  from: View,
  ends: [Change],
  to: View,
) -> Bool {
  opaque
  all = ways.through_parts(done, channel)
  may_become(from.growth, all, to.growth)
    and ends.size <= ways.users(done, channel)
    and if are_followed_exactly(done, channel, line, from) {
      are_set_aside(all, from.open, line, ends, to.open, are_steady(done, channel))
        and every finding: Finding {
          if is_new(finding, from, to)
              or any part in done { ways.lists(part.steps, channel, finding) } {
            any start in from.open { ways.parts_find(done, channel, start, finding) }
          }
        }
    }
}

proof fn exact_next_part(
  done: [Branch],
  part: Branch,
  channel: Channel,
  line: Int,
  from: View,
  ends: [Change],
  middle: View,
  change: Change?,
  followed: View,
  to: View,
) {
  require parts_are_exact(done, channel, line, from, ends, middle)
  require ends.size > 0 or do_nothing(ways.through_parts(done, channel))
  require branch_agrees(part.steps, channel, middle, change, followed),
    sets_aside(change, line, followed, to)
  require all_grow(from.growth, ways.through_parts(done, channel), middle.growth)
  claim parts_are_exact(done + [part], channel, line, from, with_end(ends, change), to)

  parts = done + [part]
  firsts = ways.through_parts(done, channel)
  seconds = ways.through(part.steps, channel)
  prove ways.through_parts(parts, channel) == ways.each_alongside_each(firsts, seconds)
  prove if change is none { do_nothing(seconds) } else { ways.uses(part.steps, channel) }
  prove with_end(ends, change).size <= ways.users(parts, channel)
  prove seconds.has(seconds[0]) and may_become(middle.growth, seconds, to.growth)
  prove every first in firsts {
    every second in seconds { adds_up(first, second, first.alongside(second)) }
  }

  growth_in_turn(
    from.growth,
    firsts,
    middle.growth,
    seconds,
    to.growth,
    ways.through_parts(parts, channel),
  )
  if not are_followed_exactly(parts, channel, line, from) { return }

  prove are_followed_exactly(done, channel, line, from)
  prove are_leftovers(middle.open, firsts, from.open)
  prove every start in middle.open {
    ways.fits(start, layout.lines(part.steps))
      and every way in seconds { ways.splits(way, start, line) }
  } by {
    ways.fits_branch(part.steps, channel, start, line)
  }

  was_steady = are_steady(done, channel)
  prove are_steady(parts, channel) == (was_steady and not ways.open_differently(seconds))
  if change is some(end) {
    after_used_part(from.open, firsts, line, ends, middle.open, was_steady, seconds, end, to.open)
  } else {
    after_idle_part(from.open, firsts, line, ends, middle.open, was_steady, seconds)
  }

  prove every finding: Finding {
    if is_new(finding, middle, to) or ways.lists(part.steps, channel, finding) {
      any start in from.open { ways.parts_find(parts, channel, start, finding) }
    }
  } by {
    found_in_part(done, part, channel, from.open, middle.open, finding)
  }

  prove every finding: Finding {
    if is_new(finding, from, middle)
        or any each in done { ways.lists(each.steps, channel, finding) } {
      any start in from.open { ways.parts_find(parts, channel, start, finding) }
    }
  } by {
    prove any start in from.open { ways.parts_find(done, channel, start, finding) }
  }
}

proof fn found_in_part(
  done: [Branch],
  part: Branch,
  channel: Channel,
  starts: [Stack],
  middles: [Stack],
  finding: Finding,
) {
  require are_leftovers(middles, ways.through_parts(done, channel), starts)
  require any middle in middles { ways.finds(part.steps, channel, middle, finding) }
  claim any start in starts { ways.parts_find(done + [part], channel, start, finding) }
}

proof fn after_idle_part(
  starts: [Stack],
  firsts: [Way],
  line: Int,
  ends: [Change],
  older: [Stack],
  is_steady: Bool,
  seconds: [Way],
) {
  require are_set_aside(firsts, starts, line, ends, older, is_steady),
    seconds.size > 0,
    do_nothing(seconds)
  claim are_set_aside(
    ways.each_alongside_each(firsts, seconds),
    starts,
    line,
    ends,
    older,
    is_steady,
  )

  all = ways.each_alongside_each(firsts, seconds)
  prove every first in firsts { first.alongside(seconds[0]) == first }
  prove every way in firsts { all.has(way) }
}

proof fn after_used_part(
  starts: [Stack],
  firsts: [Way],
  line: Int,
  ends: [Change],
  middles: [Stack],
  was_steady: Bool,
  seconds: [Way],
  end: Change,
  older: [Stack],
) {
  require are_set_aside(firsts, starts, line, ends, middles, was_steady),
    ends.size > 0 or do_nothing(firsts)
  require are_ends(end.listed, seconds, middles), stacks.is_below(older, end.listed, line)
  require every middle in middles {
    every second in seconds { ways.splits(second, middle, line) }
  }

  all = ways.each_alongside_each(firsts, seconds)
  claim are_set_aside(
    all,
    starts,
    line,
    ends + [end],
    older,
    was_steady and not ways.open_differently(seconds),
  )

  leftovers_in_turn(starts, firsts, middles, seconds, end.listed, line, older)
  if was_steady and not ways.open_differently(seconds) {
    steady_pile(piles(ends, line), firsts, middles, seconds, end.listed, line)
  }
}

proof fn leftovers_in_turn(
  starts: [Stack],
  firsts: [Way],
  middles: [Stack],
  seconds: [Way],
  ends: [Stack],
  line: Int,
  older: [Stack],
) {
  require are_leftovers(middles, firsts, starts),
    are_ends(ends, seconds, middles),
    stacks.is_below(older, ends, line)
  require every middle in middles {
    every second in seconds { ways.splits(second, middle, line) }
  }

  claim are_leftovers(older, ways.each_alongside_each(firsts, seconds), starts)
  claim if do_nothing(firsts) {
    are_ends(ends, ways.each_alongside_each(firsts, seconds), starts)
  }

  prove every start in starts {
    every first in firsts {
      every second in seconds {
        first.alongside(second).leftover(start) == second.leftover(first.leftover(start))
      }
    }
  } by {
    ways.alongside_leaves(first, second, start)
  }
}

proof fn steady_pile(
  tops: [Stack],
  firsts: [Way],
  middles: [Stack],
  seconds: [Way],
  ends: [Stack],
  line: Int,
) {
  require is_only_pile(tops, firsts),
    not ways.open_differently(seconds),
    are_ends(ends, seconds, middles)
  require every middle in middles {
    every second in seconds { ways.splits(second, middle, line) }
  }

  claim is_only_pile(restacked(ends, line, tops), ways.each_alongside_each(firsts, seconds))
}

proof fn exact_par(
  block: Block,
  channel: Channel,
  from: View,
  ends: [Change],
  middle: View,
  to: View,
) {
  require block.kind == :par,
    parts_are_exact(block.branches, channel, block.at.line, from, ends, middle)
  require middle.is_used == (from.is_used or ends.size > 0)
  require ends.size > 0 or do_nothing(ways.through_parts(block.branches, channel))
  require joins_parts(ends, block.at.line, middle, to)
  claim step_is_exact(:block(block), channel, from, to)

  step = Step.block(block)
  prove ends.size == 0 or ways.step_uses(step, channel)
  if ways.step_is_tangled(step, channel)
      or any start in from.open { not ways.fits(start, layout.step_lines(step)) } {
    return
  }

  prove every start in from.open { enters(start, block.branches, block.at.line) } by {
    ways.fits_block(block, start)
  }

  prove are_followed_exactly(block.branches, channel, block.at.line, from)
  all = ways.through_parts(block.branches, channel)
  if ends.size == 0 {
    prove every way in all {
      every start in from.open { way.end(start) == way.leftover(start) }
    }
  }

  if ends.size >= 2 {
    piled_ends(to.open, piles(ends, block.at.line), middle.open, all, from.open)
  }

  prove are_ends(to.open, all, from.open)
}

proof fn piled_ends(ends: [Stack], tops: [Stack], older: [Stack], all: [Way], starts: [Stack]) {
  require is_piled(ends, tops, older), is_only_pile(tops, all), are_leftovers(older, all, starts)
  claim are_ends(ends, all, starts)
}
