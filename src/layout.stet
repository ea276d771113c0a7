// Says, for the claims, what a tree holds from the top of the page to the bottom.
import ./tree { Block, Branch, Message, Step }

// Every message, from every branch, in written order.
pub spec fn messages(steps: [Step]) -> [Message] {
  last = steps.last() else return []
  messages(steps[..steps.size - 1]) + step_messages(last)
}

pub spec fn step_messages(step: Step) -> [Message] {
  match step {
    :message(message) => [message]
    :block(block) => branch_messages(block.branches)
    :note(_) | :event(_) => []
  }
}

pub spec fn branch_messages(branches: [Branch]) -> [Message] {
  last = branches.last() else return []
  branch_messages(branches[..branches.size - 1]) + messages(last.steps)
}

// Whether two trees are the same, apart from what their replies and deactivations are paired with.
pub spec fn are_alike(steps: [Step], others: [Step]) -> Bool {
  steps.size == others.size and every i in 0..steps.size { is_like(steps[i], others[i]) }
}

pub spec fn is_like(step: Step, other: Step) -> Bool {
  match step {
    :message(a) if a.kind is :reply(_) =>
      other is :message(b) and b.kind is :reply(_) and a == (Message { ..b, kind: a.kind })
    :event(a) if a.kind is :deactivate(_) => other is :event(b)
      and b.kind is :deactivate(_)
      and a.at == b.at
      and a.participant == b.participant
    :block(a) => other is :block(b) and is_like_block(a, b)
    else => step == other
  }
}

pub spec fn is_like_block(a: Block, b: Block) -> Bool {
  a.at == b.at
    and a.number == b.number
    and a.kind == b.kind
    and a.end == b.end
    and a.branches.size == b.branches.size
    and every i in 0..a.branches.size { is_like_branch(a.branches[i], b.branches[i]) }
}

pub spec fn is_like_branch(a: Branch, b: Branch) -> Bool {
  a.at == b.at and a.number == b.number and a.label == b.label and are_alike(a.steps, b.steps)
}
