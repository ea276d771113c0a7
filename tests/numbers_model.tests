// Scatters autonumbers over random diagrams, and checks them against a model that numbers the lines
// one by one, and only then looks at whether the numbers rise.
import random
import sequence { Location, Number, Step }
import ./scripts

// A message or a block, and the line of the last autonumber above it.
data Numbered { number: Number, autonumber_line: Int }

// A branch that hasn't ended. `block` is the number of the block that it's in.
data Level { block: List<Int> = [], branch: Int? = none, next: Int = 1 }

fn model(lines: [Text]) -> List<Numbered> {
  var found = List<Numbered>(), outer = List<Level>(), level = Level {}, autonumber_line = 0
  for index, line in lines {
    match line.words().list() {
      ["autonumber", value] => {
        level.next = value.to_int() else panic("expected a number")
        autonumber_line = index + 1
      }
      ["else" | "and"] => level = Level { block: level.block, branch: level.branch.map(n => n + 1) }
      ["end"] => level = outer.pop() else panic("expected a block")
      [_, _] => {}  // An event.
      else => {
        var parts = copy level.block
        if level.branch is some(branch) { parts.push(branch) }
        parts.push(level.next)
        level.next += 1
        found.push(Numbered { number: Number { parts }, autonumber_line })
        if scripts.Shape.from_name(line) is some(shape) {
          outer.push(level)
          level = Level { block: parts, branch: if shape is :alt | :par { 1 } else { none } }
        }
      }
    }
  }

  found
}

fn numbers_in(steps: [Step]) -> List<Number> {
  steps.flat_map(step => match step {
    :message(message) => List.filled(1, message.number)
    :block(block) =>
      List.filled(1, block.number) + block.branches.flat_map(branch => numbers_in(branch.steps))
    else => List<Number>()
  })
}

// Returns the tree without its numbers and its autonumbers. What's left has the pairs.
fn unnumbered(steps: [Step]) -> List<Step> {
  var rest = steps.filter(step => step is not :autonumber(_))
  for edit step in rest {
    if edit step is :message(message) { message.number = Number {} }
    if edit step is :block(block) {
      block.number = Number {}
      for edit branch in block.branches {
        branch.number = Number {}
        branch.steps = unnumbered(branch.steps)
      }
    }
  }

  rest
}

// The values are small, so that they're often just above or below what a branch has reached.
fn draw(seed: Int, size: Int) -> List<Text> {
  var rng = random.new(seed), lines = List<Text>()
  for line in scripts.draw(seed, size, scripts.Act.all, scripts.with_exits).text.lines() + [""] {
    while rng.below(5) == 0 { lines.push("autonumber {1 + rng.below(12)}") }
    if line != "" { lines.push(line) }
  }

  lines
}

test "an autonumber changes only the numbers, and is refused only if they wouldn't rise" {
  set_time_limit(120s)
  var accepted = 0, refused = 0
  for seed in 0..3000 {
    lines = draw(seed, seed % 30)
    expected = model(lines)
    text = lines.join("\n")
    fall =
      List.filled_by(expected.size, i => i > 0 and expected[i].number <= expected[i - 1].number)
    if fall.find(true) is some(first) {
      expect sequence.parse(text) fails sequence.ParseError { at, mistake: :number_goes_back(_) }
        and at == (Location { line: expected[first].autonumber_line, column: 1 })
      refused += 1
      continue
    }

    diagram = sequence.parse(text)
    expect (text, numbers_in(diagram.steps)) == (text, expected.map(each => each.number))

    plain = sequence.parse(text.replace("autonumber", "#"))
    expect unnumbered(diagram.steps) == unnumbered(plain.steps)
    expect diagram.participants.values() == plain.participants.values()
    expect diagram.warnings == plain.warnings
    if numbers_in(diagram.steps) != numbers_in(plain.steps) { accepted += 1 }
  }

  expect accepted > 500 and refused > 500
}
