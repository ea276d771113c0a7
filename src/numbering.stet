// Numbers messages by the blocks that they're in, so that adding a message to one branch doesn't
// renumber anything outside it.
import ./tree { Block, Number, Step }

// Messages and blocks take the numbers 1, 2 and so on under `parent`.
pub fn number_steps(edit steps: List<Step>, parent: Number) {
  claim terminates

  var count = 0
  for edit step in steps {
    match edit step {
      :message(message) => {
        count += 1
        message.number = child(parent, count)
      }
      :block(block) => {
        count += 1
        number_block(edit block, child(parent, count))
      }
      :note(_) | :event(_) => {}
    }
  }
}

fn number_block(edit block: Block, number: Number) {
  block.number = number
  has_branch_level = block.kind is :alt | :par
  for index, edit branch in block.branches {
    branch.number = if has_branch_level { child(number, index + 1) } else { number }

    // allow(deep-input): the builder refuses blocks that are nested deeper than max_nesting.
    number_steps(edit branch.steps, branch.number)
  }
}

fn child(parent: Number, position: Int) -> Number { Number { parts: parent.parts + [position] } }
