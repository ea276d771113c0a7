part of layout

// Pairing leaves the lines as they were.
pub proof fn alike_lines(steps: [Step], others: [Step]) {
  require are_alike(steps, others)
  claim lines(steps) == lines(others)

  if steps.size > 0 {
    last = steps.size - 1
    alike_lines(steps[..last], others[..last])
    like_lines(steps[last], others[last])
  }
}

proof fn like_lines(step: Step, other: Step) {
  require is_like(step, other)
  claim step_lines(step) == step_lines(other)

  if step is :block(a) and other is :block(b) { like_branch_lines(a.kind, a.branches, b.branches) }
}

proof fn like_branch_lines(kind: BlockKind, branches: [Branch], others: [Branch]) {
  require branches.size == others.size
  require every i in 0..branches.size { is_like_branch(branches[i], others[i]) }
  claim branch_lines(kind, branches) == branch_lines(kind, others)

  if branches.size > 0 {
    last = branches.size - 1
    like_branch_lines(kind, branches[..last], others[..last])
    alike_lines(branches[last].steps, others[last].steps)
  }
}

pub proof fn halves_go_down(first: [Line], second: [Line]) {
  require go_down(first + second)
  claim go_down(first), go_down(second)
  claim every a in first {
    every b in second { a.at.line < b.at.line }
  }
}

pub proof fn branch_is_inside(kind: BlockKind, branches: [Branch], index: Int) {
  require 0 <= index < branches.size
  claim every line in lines(branches[index].steps) { branch_lines(kind, branches).has(line) }
  claim if go_down(branch_lines(kind, branches)) { go_down(lines(branches[index].steps)) }

  if branches.size > 1 {
    if index < branches.size - 1 { branch_is_inside(kind, branches[..branches.size - 1], index) }
  }
}
