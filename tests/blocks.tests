import sequence { Step }
import ./helpers { only_message, verdict }

// Shows a tree's nesting on one line.
fn shape(steps: [Step]) -> Text {
  steps
    .map(step => match step {
      :message(message) => message.text
      :note(_) | :event(_) | :autonumber(_) => "."
      :block(block) => {
        branches = block.branches.map(branch => "{branch.label}: {shape(branch.steps)}")
        "{block.kind.name}({branches.join(" | ")})"
      }
    })
    .join(" ")
}

test "blocks nest, and each branch keeps its label and its steps" {
  text = """
    A -> B: a
    alt x -> y
      loop thrice
        A -> B: b
        opt
          note over A
        end
      end
    else z
      par one
        A -> B: c
      and two
      and
        A -> B: d
      end
    end
    A -> B: e
    """

  expect shape(sequence.parse(text).steps)
    == "a alt(x -> y: loop(thrice: b opt(: .)) | z: par(one: c | two:  | : d)) e"
}

test "a block knows where its branches begin and where it ends" {
  [:block(block)] = sequence.parse("alt\n\nelse\n  end").steps else panic("expected a block")
  expect block.branches.map(branch => branch.at.line) == [1, 3]
  expect "{block.at} {block.end}" == "1:1 4:3"
}

expect only_message("loop -> end").receiver == "end"
expect verdict("else") == "1:1: else has to be directly inside an alt"
expect verdict("alt\nloop\nelse\nend\nend") == "3:1: else has to be directly inside an alt"
expect verdict("par\nelse\nend") == "2:1: else has to be directly inside an alt"
expect verdict("alt\nand\nend") == "2:1: and has to be directly inside a par"
expect verdict("opt\nend\nend") == "3:1: there's no block to end"
expect verdict("opt\nend user -> A") == "2:5: expected the end of the line"
expect verdict("par\n  loop\n  end") == "1:1: this par has no end"
expect verdict("par\n  loop") == "2:3: this loop has no end"

fn nested(depth: Int) -> Text { "loop\n".repeat(depth) + "A -> B\n" + "end\n".repeat(depth) }

expect verdict(nested(100)) == "accepted"
expect verdict(nested(each(101, 50_000))) == "101:1: blocks can't be nested more than 100 deep"
