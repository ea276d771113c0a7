// Numbers messages by the blocks that they're in, so that adding a message to one branch doesn't
// renumber anything outside it.
part proofs/numbering

import ./errors { ParseError }
import ./layout
import ./tree { Autonumber, Block, Branch, Message, Number, Step, max_autonumber }

// Messages and blocks take the numbers 1, 2 and so on under `parent`, or count on from an
// autonumber. It fails at the first autonumber that goes back.
pub fn number_steps(edit steps: List<Step>, parent: Number) {
  claim terminates
  claim fails == goes_back(old steps)
  claim if succeeds { is_numbered(steps, parent.parts) and not goes_back(steps) }
  claim if succeeds { layout.lines(steps) == layout.lines(old steps) }

  var count = 0, waiting: Autonumber? = none
  for index, edit step in steps {
    invariant count == reached(steps[..index]) and count == reached((old steps)[..index])
    invariant (waiting?.value else count + 1) == next_part(steps[..index])
      and next_part(steps[..index]) == next_part((old steps)[..index])
    invariant 0 <= count <= max_autonumber + index
    invariant is_numbered(steps[..index], parent.parts)
    invariant not goes_back(steps[..index]) and not goes_back((old steps)[..index])
    invariant layout.lines(steps[..index]) == layout.lines((old steps)[..index])

    match edit step {
      :message(message) => {
        count = next_count(count, waiting.take())
        message.number = child(parent, count)
      }
      :block(block) => {
        count = next_count(count, waiting.take())
        number_block(edit block, child(parent, count))
      }
      :autonumber(autonumber) => waiting = autonumber
      :note(_) | :event(_) => {}
    }
  }
}

// Documents cite messages by number, so one may never be given twice, or be lower than one above.
fn next_count(count: Int, waiting: Autonumber?) -> Int {
  proved require count < Int.max_value()

  some(Autonumber { at, value }) = waiting else return count + 1
  if value <= count { fail ParseError { at, mistake: :number_goes_back(count) } }
  value
}

fn number_block(edit block: Block, number: Number) {
  claim fails == goes_back_inside(:block(old block))
  claim if succeeds {
    has_number(:block(block), number.parts) and not goes_back_inside(:block(block))
  }

  claim if succeeds {
    layout.step_lines(:block(block)) == layout.step_lines(:block(old block))
  }

  block.number = number
  has_branch_level = block.kind is :alt | :par
  for index, edit branch in block.branches {
    branch.number = if has_branch_level { child(number, index + 1) } else { number }

    // allow(deep-input): the builder refuses blocks that are nested deeper than max_nesting.
    number_steps(edit branch.steps, branch.number)
  }
}

fn child(parent: Number, position: Int) -> Number { Number { parts: parent.parts + [position] } }

// The rule, for the claims. The third message or block under 2 is 2.3, unless there's an
// autonumber above it on its branch.
pub spec fn is_numbered(steps: [Step], parent: [Int]) -> Bool {
  every i in 0..steps.size { has_number(steps[i], parent + [next_part(steps[..i])]) }
}

// The last part of the number that a message or a block would take after these steps.
spec fn next_part(steps: [Step]) -> Int {
  last = steps.last() else return 1
  if last is :autonumber(autonumber) { return autonumber.value }
  next_part(steps[..steps.size - 1]) + if takes_number(last) { 1 } else { 0 }
}

// The last part of the number that the last message or block took, or 0 if there's none.
spec fn reached(steps: [Step]) -> Int {
  last = steps.last() else return 0
  earlier = steps[..steps.size - 1]
  if takes_number(last) { next_part(earlier) } else { reached(earlier) }
}

spec fn takes_number(step: Step) -> Bool { step is :message(_) | :block(_) }

// Whether the rule gives a message or a block, at any depth, no higher a number than the one before
// it on its branch.
pub spec fn goes_back(steps: [Step]) -> Bool {
  any i in 0..steps.size {
    (takes_number(steps[i]) and next_part(steps[..i]) <= reached(steps[..i]))
      or goes_back_inside(steps[i])
  }
}

spec fn goes_back_inside(step: Step) -> Bool {
  step is :block(block) and any branch in block.branches { goes_back(branch.steps) }
}

spec fn has_number(step: Step, parts: [Int]) -> Bool {
  match step {
    :message(message) => message.number.parts == parts
    :block(block) => block.number.parts == parts and every i, branch in block.branches {
      branch.number.parts == (if block.kind is :alt | :par { parts + [i + 1] } else { parts })
        and is_numbered(branch.steps, branch.number.parts)
    }
    :note(_) | :event(_) | :autonumber(_) => true
  }
}

// Whether each message has a greater number than all those before it, so that no two are the same.
pub spec fn rises(messages: [Message]) -> Bool {
  every j in 0..messages.size {
    every i in 0..j { messages[i].number < messages[j].number }
  }
}
