part of numbering

// Pairing leaves the numbers as they were.
pub proof fn alike_is_numbered(steps: [Step], others: [Step], parent: [Int]) {
  require layout.are_alike(steps, others), is_numbered(others, parent)
  require not goes_back(others)
  claim is_numbered(steps, parent), not goes_back(steps)

  prove every i in 0..steps.size {
    has_number(steps[i], parent + [next_part(steps[..i])])
      and not goes_back_inside(steps[i])
      and next_part(steps[..i]) == next_part(others[..i])
      and reached(steps[..i]) == reached(others[..i])
  } by {
    like_has_number(steps[i], others[i], parent + [next_part(steps[..i])])
  }
}

proof fn like_has_number(step: Step, other: Step, parts: [Int]) {
  require layout.is_like(step, other), has_number(other, parts), not goes_back_inside(other)
  claim has_number(step, parts), not goes_back_inside(step)

  if step is :block(a) and other is :block(b) {
    prove every i in 0..a.branches.size {
      is_numbered(a.branches[i].steps, a.branches[i].number.parts)
        and not goes_back(a.branches[i].steps)
    } by {
      alike_is_numbered(a.branches[i].steps, b.branches[i].steps, a.branches[i].number.parts)
    }
  }
}

// Whether each number is `parent`, then a part from `low` to `high`, and then anything.
spec fn are_under(messages: [Message], parent: [Int], low: Int, high: Int) -> Bool {
  every message in messages {
    parts = message.number.parts
    parts.size > parent.size
      and parts[..parent.size] == parent
      and low <= parts[parent.size] <= high
  }
}

spec fn start_with(messages: [Message], parts: [Int]) -> Bool {
  every message in messages {
    message.number.parts.size >= parts.size and message.number.parts[..parts.size] == parts
  }
}

pub proof fn numbers_rise(steps: [Step], parent: [Int]) {
  require is_numbered(steps, parent), not goes_back(steps)
  claim rises(layout.messages(steps))
  claim are_under(layout.messages(steps), parent, 1, reached(steps)), reached(steps) >= 0

  if steps.last() is some(last) {
    earlier = steps[..steps.size - 1]
    numbers_rise(earlier, parent)
    step_rises(last, parent + [next_part(earlier)])
  }
}

proof fn step_rises(step: Step, parts: [Int]) {
  require has_number(step, parts), not goes_back_inside(step)
  claim rises(layout.step_messages(step)), start_with(layout.step_messages(step), parts)

  if step is :block(block) {
    if block.kind is :alt | :par {
      branches_rise(block.branches, parts)
    } else {
      numbers_rise(block.branches[0].steps, parts)
    }
  }
}

proof fn branches_rise(branches: [Branch], parts: [Int]) {
  require every i, branch in branches { is_numbered(branch.steps, parts + [i + 1]) }
  require every branch in branches { not goes_back(branch.steps) }
  claim rises(layout.branch_messages(branches))
  claim are_under(layout.branch_messages(branches), parts, 1, branches.size)

  if branches.last() is some(last) {
    earlier = branches[..branches.size - 1]
    branches_rise(earlier, parts)
    numbers_rise(last.steps, parts + [branches.size])
  }
}
