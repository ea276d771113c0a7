// Says, for the claims, what a tree holds from the top of the page to the bottom.
part proofs/layout

import ./tree { Block, BlockKind, Branch, Location, Message, Placement, Step }

// All that one line says, which leaves out its number and its pairs. A sender is named first.
pub spec data Line { at: Location, form: Form, names: List<Text> = [], text: Text = "" }

pub spec type Form =
  | call
  | reply
  | signal
  | note(Placement)
  | activate
  | deactivate
  | create
  | destroy
  | autonumber(Int)
  | start(BlockKind)
  | next_branch(BlockKind)
  | end

// Writes a tree out again.
pub spec fn lines(steps: [Step]) -> [Line] {
  last = steps.last() else return []
  lines(steps[..steps.size - 1]) + step_lines(last)
}

pub spec fn step_lines(step: Step) -> [Line] {
  :block(block) = step else return [first_line(step)]
  [first_line(step)]
    + branch_lines(block.kind, block.branches)
    + [Line { at: block.end, form: :end }]
}

// The first branch begins on its block's first line.
pub spec fn branch_lines(kind: BlockKind, branches: [Branch]) -> [Line] {
  last = branches.last() else return []
  if branches.size == 1 { return lines(last.steps) }
  branch_lines(kind, branches[..branches.size - 1])
    + [Line { at: last.at, form: :next_branch(kind), text: last.label }]
    + lines(last.steps)
}

pub spec fn first_line(step: Step) -> Line {
  match step {
    :message(Message { at, sender, receiver, kind, text, .. }) => {
      form: Form = match kind {
        :call => :call
        :reply(_) => :reply
        :signal => :signal
      }

      Line { at, form, names: [sender, receiver], text }
    }
    :note(note) => Line {
      at: note.at,
      form: :note(note.placement),
      names: note.participants,
      text: note.text,
    }
    :event(event) => {
      form: Form = match event.kind {
        :activate => :activate
        :deactivate(_) => :deactivate
        :create => :create
        :destroy => :destroy
      }

      Line { at: event.at, form, names: [event.participant] }
    }
    :block(block) => Line { at: block.at, form: :start(block.kind), text: block.branches[0].label }
    :autonumber(autonumber) => Line { at: autonumber.at, form: :autonumber(autonumber.value) }
  }
}

// Whether each line is further down the page than those before it.
pub spec fn go_down(page: [Line]) -> Bool {
  every j in 0..page.size {
    every i in 0..j { page[i].at.line < page[j].at.line }
  }
}

// The kinds of the blocks that have begun on these lines and haven't ended, outermost first.
pub spec fn open_kinds(page: [Line]) -> [BlockKind] {
  last = page.last() else return []
  earlier = open_kinds(page[..page.size - 1])
  match last.form {
    :start(kind) => earlier + [kind]
    :end if earlier.size > 0 => earlier[..earlier.size - 1]
    else => earlier
  }
}

// Whether a stop has a par around it, or a break has one with no loop in between.
pub spec fn has_exit_from_par(page: [Line]) -> Bool {
  last = page.last() else return false
  earlier = page[..page.size - 1]
  has_exit_from_par(earlier)
    or (last.form is :start(kind) and leaves_par(kind, open_kinds(earlier)))
}

pub spec fn leaves_par(kind: BlockKind, around: [BlockKind]) -> Bool {
  any i in 0..around.size {
    around[i] == :par and (kind == :stop or (kind == :break and not around[i..].has(:loop)))
  }
}

// Every message, from every branch, in written order.
pub spec fn messages(steps: [Step]) -> [Message] {
  last = steps.last() else return []
  messages(steps[..steps.size - 1]) + step_messages(last)
}

pub spec fn step_messages(step: Step) -> [Message] {
  match step {
    :message(message) => [message]
    :block(block) => branch_messages(block.branches)
    :note(_) | :event(_) | :autonumber(_) => []
  }
}

pub spec fn branch_messages(branches: [Branch]) -> [Message] {
  last = branches.last() else return []
  branch_messages(branches[..branches.size - 1]) + messages(last.steps)
}

// Whether two trees are the same, apart from what their replies and deactivations are paired with.
pub spec fn are_alike(steps: [Step], others: [Step]) -> Bool {
  steps.size == others.size and every i in 0..steps.size { is_like(steps[i], others[i]) }
}

pub spec fn is_like(step: Step, other: Step) -> Bool {
  match step {
    :message(a) if a.kind is :reply(_) =>
      other is :message(b) and b.kind is :reply(_) and a == (Message { ..b, kind: a.kind })
    :event(a) if a.kind is :deactivate(_) => other is :event(b)
      and b.kind is :deactivate(_)
      and a.at == b.at
      and a.participant == b.participant
    :block(a) => other is :block(b) and is_like_block(a, b)
    else => step == other
  }
}

pub spec fn is_like_block(a: Block, b: Block) -> Bool {
  a.at == b.at
    and a.number == b.number
    and a.kind == b.kind
    and a.end == b.end
    and a.branches.size == b.branches.size
    and every i in 0..a.branches.size { is_like_branch(a.branches[i], b.branches[i]) }
}

pub spec fn is_like_branch(a: Branch, b: Branch) -> Bool {
  a.at == b.at and a.number == b.number and a.label == b.label and are_alike(a.steps, b.steps)
}
