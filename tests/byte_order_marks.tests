// A byte order mark is ignored at the start of a line, so that files can be joined.
import random
import sequence { Location }
import ./helpers { only_message, sketch, verdict }
import ./scripts { pieces }

test "comments, blank lines, a byte order mark and any line ending are understood" {
  ending = each("\n", "\r\n", "\r")
  message =
    only_message(["\u{feff}# intro", " \t", "A\u{a0}-> B: hi", "  # A -> C", ""].join(ending))
  expect message.at.line == 3 and message.sender == "A" and message.text == "hi"
}

test "two joined files may each begin with a byte order mark, which isn't a column" {
  diagram = sketch("\u{feff}A -> B; \u{feff}# two; \u{feff}B --> A")
  (first, third) = (Location { line: 1, column: 1 }, Location { line: 3, column: 1 })
  expect diagram.messages().map(message => (message.at, message.kind))
    == [(first, :call), (third, :reply([first]))]
  expect diagram.warnings == []
}

test "a line only loses one byte order mark, at its very start, and the text loses one more" {
  expect verdict("A ->> B\n\u{feff}\u{feff}A ->> B") == "2:1: expected a participant's name"
  expect verdict("A ->> B\n \u{feff}A ->> B") == "2:2: expected a participant's name"
  expect only_message("\u{feff}\u{feff}A ->> B").at.column == 1
  expect verdict("\u{feff}\u{feff}\u{feff}A ->> B") == "1:1: expected a participant's name"
}

expect only_message("A ->> B: x\u{feff}y").text == "x\u{feff}y"

fn outcome(text: Str) -> (sequence.Diagram?, sequence.ParseError?) {
  (sequence.parse(text), none) catch error { (none, error) }
}

test "a byte order mark at the start of any line changes nothing, even in an error" {
  ending = each("\n", "\r\n", "\r")
  scraps = pieces.filter(piece => piece is not "\r" | "\u{feff}")
  for seed in 0..1000 {
    var rng = random.new(seed)
    tail = List.filled_by(seed % 6, _ => scraps[rng.below(scraps.size)]).join("")
    text = scripts.draw(seed, seed % 8, scripts.Act.all, scripts.with_exits).text + "\n" + tail
    lines = text.split('\n').map(line => "{line}")
    marked = lines.map(line => "\u{feff}".repeat(rng.below(2)) + line).join(ending)
    expect (marked, outcome(marked)) == (marked, outcome(text))
  }
}
