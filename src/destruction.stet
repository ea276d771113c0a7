// Says, for the claims, when a message may reach a destroyed participant. It follows one
// participant down the tree, and shares nothing with the code that finds the warnings. In each
// function, `before` is whether the participant may be destroyed when the steps begin.
import ./tree { Branch, Location, Step }

// Whether `who` may be destroyed when the message at `at` is sent to it or by it.
pub spec fn meets(steps: [Step], who: Text, at: Location, before: Bool) -> Bool {
  if steps.size == 0 { return false }
  earlier = steps[..steps.size - 1]
  meets(earlier, who, at, before)
    or step_meets(steps[steps.size - 1], who, at, ends(earlier, who, before))
}

pub spec fn step_meets(step: Step, who: Text, at: Location, before: Bool) -> Bool {
  :block(block) = step else return before and step_involves(step, who, at)
  by_earlier_round = block.kind == :loop and ends(block.branches[0].steps, who, before)
  (any branch in block.branches { meets(branch.steps, who, at, before or by_earlier_round) })
    or (block.kind == :par and races(block.branches, who, at))
}

// Whether one part has the message, and another destroys `who`.
pub spec fn races(parts: [Branch], who: Text, at: Location) -> Bool {
  any i in 0..parts.size {
    any j in 0..parts.size {
      i != j and involves(parts[i].steps, who, at) and destroys(parts[j].steps, who)
    }
  }
}

// Whether `who` may be destroyed when the steps end, on a way that hasn't left early.
pub spec fn ends(steps: [Step], who: Text, before: Bool) -> Bool {
  if steps.size == 0 { return before }
  step_ends(steps[steps.size - 1], who, ends(steps[..steps.size - 1], who, before))
}

pub spec fn step_ends(step: Step, who: Text, before: Bool) -> Bool {
  match step {
    :event(event) if event.participant == who and event.kind is :create => false
    :event(event) if event.participant == who and event.kind is :destroy => true

    // Any part may finish last, and they all run.
    :block(block) if block.kind == :par => (any part in block.branches {
      ends(part.steps, who, false)
    }) or (before and every part in block.branches { ends(part.steps, who, true) })

    // Only the way that skips it goes on.
    :block(block) if block.kind is :break | :stop => before

    // A block with a single branch may be skipped. A break in a later round adds nothing, since the
    // loop could have ended after the round before it.
    :block(block) => (before and block.branches.size < 2) or any branch in block.branches {
      ends(branch.steps, who, before) or (block.kind == :loop and breaks(branch.steps, who, before))
    }
    else => before
  }
}

// Whether `who` may be destroyed when a way leaves the steps by a break.
pub spec fn breaks(steps: [Step], who: Text, before: Bool) -> Bool {
  if steps.size == 0 { return false }
  earlier = steps[..steps.size - 1]
  breaks(earlier, who, before)
    or step_breaks(steps[steps.size - 1], who, ends(earlier, who, before))
}

// A break gets no further than its loop, and one that would leave a par is refused.
pub spec fn step_breaks(step: Step, who: Text, before: Bool) -> Bool {
  :block(block) = step else return false
  block.kind is not :loop | :par and any branch in block.branches {
    breaks(branch.steps, who, before) or (block.kind == :break and ends(branch.steps, who, before))
  }
}

// Whether the steps have a message at `at` that's to or from `who`, at any depth.
pub spec fn involves(steps: [Step], who: Text, at: Location) -> Bool {
  any step in steps { step_involves(step, who, at) }
}

pub spec fn step_involves(step: Step, who: Text, at: Location) -> Bool {
  match step {
    :message(message) => message.at == at and (message.receiver == who or message.sender == who)
    :block(block) => any branch in block.branches { involves(branch.steps, who, at) }
    else => false
  }
}

// Whether the steps destroy `who`, at any depth.
pub spec fn destroys(steps: [Step], who: Text) -> Bool {
  any step in steps { step_destroys(step, who) }
}

pub spec fn step_destroys(step: Step, who: Text) -> Bool {
  match step {
    :event(event) => event.participant == who and event.kind is :destroy
    :block(block) => any branch in block.branches { destroys(branch.steps, who) }
    else => false
  }
}
