// Rules that hold for any text, and which mistake is reported if it has several.
import sequence { Step }
import ./helpers { verdict }
import ./scripts { pieces }

// Returns the lines that a tree accounts for, in the tree's order.
fn lines_in(steps: [Step]) -> List<Int> {
  steps.flat_map(step => {
    :block(block) = step else return List.filled(1, step.at().line)
    block.branches.flat_map(branch => List.filled(1, branch.at.line) + lines_in(branch.steps))
      + [block.end.line]
  })
}

test "every line is in the tree, numbers rise, and participants are in order" (
  seed: Int,
  size: u8,
) {
  script =
    scripts.draw(seed, size, scripts.Act.all, each(scripts.without_exits, scripts.with_exits))
  diagram = sequence.parse(script.text)
  expect lines_in(diagram.steps) == List.filled_by(script.text.lines().size, index => index + 1)
  expect diagram.warnings.map(warning => warning.at.line).is_sorted()

  written = script.text.words().filter(word => word is "A" | "B").map(word => "{word}")
  expect diagram.participants.keys() == Set.of(written).keys()

  messages = diagram.messages()
  expect messages.map(message => message.at.line)
    == scripts.actions_in(script.items)
      .filter(action => action.act is :call | :reply | :signal)
      .map(action => action.line)

  for index, message in messages {
    expect index == 0 or messages[index - 1].number < message.number
    expect diagram.message_at(message.at) == message
  }
}

test "any text is parsed, or refused at a place inside it" (picks: List<u8>) {
  text = picks.map(pick => pieces[Int(pick) % pieces.size]).join("")
  _ = sequence.parse(text) catch error {
    line = text.replace("\r\n", "\n").split_in(ascii_set("\r\n"))[error.at.line - 1].char_count()
    expect 1 <= error.at.column <= line + 1
    return
  }
}

test "a long diagram with many participants and branches is checked" {
  var text = "alt\n"
  for n in 0..5000 {
    text.add("loop\ncreate W{n}\nA -> W{n}\nW{n} --> A\ndestroy W{n}\nend\nelse\n")
  }

  diagram = sequence.parse(text + "end\nA ->> W77")
  expect diagram.participants.size == 5001
  expect diagram.warnings.map(warning => warning.concern)
    == [:not_created("W77"), :destroyed("W77")]
}

test "a line that can't be read is reported first, then a clash of names, then bad nesting" {
  expect verdict("end\nparticipant A\nactor A\nA ->") == "4:5: expected a participant's name"
  expect verdict("end\nparticipant A\nactor A") == "3:1: A is already declared differently"
}
