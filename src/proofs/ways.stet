part of ways

// Joining two ways is the same as running one and then the other on a plain stack.
pub proof fn then_runs_both(first: Way, second: Way, start: Stack) {
  claim first.then(second).end(start) == second.end(first.end(start))

  rest = max(second.closed - first.opened.size(), 0)
  plain_stack.without_above(first.opened, first.leftover(start), second.closed)
  plain_stack.without_twice(start, first.closed, rest)
  plain_stack.above_twice(
    second.opened,
    first.opened.without(second.closed),
    first.leftover(start).without(rest),
  )
}

pub proof fn alongside_leaves(first: Way, second: Way, start: Stack) {
  claim first.alongside(second).leftover(start) == second.leftover(first.leftover(start))

  plain_stack.without_twice(start, first.closed, second.closed)
}

// What a way leaves open was opened on one of its own lines.
spec fn is_from(stack: Stack, page: [Line]) -> Bool {
  every item: Location {
    if stack.has(item) {
      any line in page { line.at == item }
    }
  }
}

spec fn are_from(ways: [Way], page: [Line]) -> Bool {
  every way in ways { is_from(way.opened, page) }
}

spec fn leave_from(all: [Exit], page: [Line]) -> Bool {
  every exit in all { is_from(exit.way.opened, page) }
}

proof fn opened_here(steps: [Step], channel: Channel) {
  claim are_from(through(steps, channel), layout.lines(steps))
  claim leave_from(exits(steps, channel, :by_break), layout.lines(steps))

  if steps.last() is some(last) {
    opened_here(steps[..steps.size - 1], channel)
    opened_in_step(last, channel)
  }
}

proof fn opened_in_step(step: Step, channel: Channel) {
  claim are_from(through_step(step, channel), layout.step_lines(step))
  claim leave_from(step_exits(step, channel, :by_break), layout.step_lines(step))

  if step is :block(block) { opened_in_branches(block.kind, block.branches, channel) }
}

proof fn opened_in_branches(kind: BlockKind, branches: [Branch], channel: Channel) {
  claim are_from(through_one(branches, channel), layout.branch_lines(kind, branches))
  claim are_from(through_parts(branches, channel), layout.branch_lines(kind, branches))
  claim leave_from(branch_exits(branches, channel, :by_break), layout.branch_lines(kind, branches))

  if branches.last() is some(last) {
    opened_in_branches(kind, branches[..branches.size - 1], channel)
    opened_here(last.steps, channel)
  }
}

// Whether these lines could come next, when the stack is what's open.
pub spec fn fits(start: Stack, page: [Line]) -> Bool {
  opaque
  layout.go_down(page) and every line in page { start.is_older_than(line.at.line) }
}

pub proof fn fits_in_turn(steps: [Step], last: Step, channel: Channel, start: Stack) {
  require fits(start, layout.lines(steps + [last]))
  claim fits(start, layout.lines(steps))
  claim every way in through(steps, channel) { fits(way.end(start), layout.step_lines(last)) }

  layout.halves_go_down(layout.lines(steps), layout.step_lines(last))
  opened_here(steps, channel)
}

// Whether the steps are inside a block that begins at `line`.
pub spec fn is_inside(steps: [Step], line: Int) -> Bool {
  opaque
  layout.go_down(layout.lines(steps)) and every each in layout.lines(steps) { each.at.line >= line }
}

pub proof fn fits_block(block: Block, start: Stack) {
  require fits(start, layout.step_lines(:block(block)))
  claim start.is_older_than(block.at.line)
  claim every branch in block.branches { is_inside(branch.steps, block.at.line) }

  prove every i in 0..block.branches.size { is_inside(block.branches[i].steps, block.at.line) } by {
    layout.branch_is_inside(block.kind, block.branches, i)
  }
}

// Inside a block, lines tell a branch's own items from the older ones.
pub proof fn fits_branch(steps: [Step], channel: Channel, start: Stack, line: Int) {
  require is_inside(steps, line), start.is_older_than(line)
  claim fits(start, layout.lines(steps))
  claim every way in through(steps, channel) { splits(way, start, line) }

  opened_here(steps, channel)
  prove every way in through(steps, channel) { splits(way, start, line) } by {
    plain_stack.splits_at(way.opened, way.leftover(start), line)
  }
}

pub proof fn block_splits(block: Block, channel: Channel, start: Stack) {
  require fits(start, layout.step_lines(:block(block)))
  claim every way in through_step(:block(block), channel) { splits(way, start, block.at.line) }

  opened_in_step(:block(block), channel)
  prove every way in through_step(:block(block), channel) { splits(way, start, block.at.line) } by {
    plain_stack.splits_at(way.opened, way.leftover(start), block.at.line)
  }
}

// A loop, a break or a stop, in terms of its steps.
pub proof fn only_branch(block: Block, channel: Channel) {
  require block.kind is not :alt | :par

  (step, steps) = (Step.block(block), block.branches[0].steps)
  claim through_one(block.branches, channel) == through(steps, channel)
  claim every by: Leaving {
    branch_exits(block.branches, channel, by) == exits(steps, channel, by)
  }

  claim step_uses(step, channel) == uses(steps, channel)
  claim step_is_tangled(step, channel) == is_tangled(steps, channel)
  claim every start: Stack {
    if fits(start, layout.step_lines(step)) { fits(start, layout.lines(steps)) }
  }
}

pub spec fn are_through_loop(all: [Way], rounds: [Way], breaks: [Exit]) -> Bool {
  all.has(Way {})
    and (every way in rounds { all.has(way) })
    and (every exit in breaks { all.has(exit.way) })
    and every way in all {
      way == (Way {}) or rounds.has(way) or any exit in breaks { exit.way == way }
    }
}

pub proof fn through_loop(block: Block, channel: Channel) {
  require block.kind == :loop

  steps = block.branches[0].steps
  claim are_through_loop(
    through_step(:block(block), channel),
    through(steps, channel),
    exits(steps, channel, :by_break),
  )
}

pub spec fn splits(way: Way, start: Stack, line: Int) -> Bool {
  way.end(start).since(line) == way.opened and way.end(start).before(line) == way.leftover(start)
}

// What one alternative opens can't be open after another, since it's on that alternative's lines.
pub proof fn opening_is_uneven(block: Block, channel: Channel, start: Stack) {
  require block.kind != :par, fits(start, layout.step_lines(:block(block)))
  require any way in through_step(:block(block), channel) { way.opened != :empty }
  claim open_differently(through_step(:block(block), channel))

  if block.branches.size == 1 { return }

  earlier = block.branches[..block.branches.size - 1]
  last = block.branches[block.branches.size - 1]
  opened_in_branches(block.kind, earlier, channel)
  opened_here(last.steps, channel)
  apart(
    through_one(earlier, channel),
    layout.branch_lines(block.kind, earlier),
    through(last.steps, channel),
    layout.lines(last.steps),
  )
}

proof fn apart(firsts: [Way], upper: [Line], seconds: [Way], lower: [Line]) {
  require firsts.size > 0, seconds.size > 0, are_from(firsts, upper), are_from(seconds, lower)
  require every a in upper {
    every b in lower { a.at.line < b.at.line }
  }

  require any way in firsts + seconds { way.opened != :empty }
  claim open_differently(firsts + seconds)
}
