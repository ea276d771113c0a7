// Five characters end a line in some editors and not in others, so a line can't have one inside it.
import random
import sequence
import ./helpers { sketch, verdict, warnings }
import ./scripts

const line_breaks: List<(Text, Text)> = [
  ("\u{b}", "U+000B"),
  ("\u{c}", "U+000C"),
  ("\u{85}", "U+0085"),
  ("\u{2028}", "U+2028"),
  ("\u{2029}", "U+2029"),
]

fn refused(place: Str, code: Str) -> Text {
  "{place}: some editors show {code} as a line break: start a new line here, or remove it"
}

test "a pasted line break is refused, and doesn't swallow the step after it" {
  (line_break, code) = each(line_breaks)
  expect verdict("A ->> B: hi{line_break}destroy B; A ->> B") == refused("1:12", code)
}

expect verdict("# why\u{c}destroy B") == refused("1:6", "U+000C")

test "a line's first unclear line break comes ahead of its other mistakes, and of bad nesting" {
  expect verdict("A B\u{2029}C") == refused("1:4", "U+2029")
  expect verdict("end; opt x\u{85}y") == refused("2:6", "U+0085")
  expect verdict("\u{c} é \u{2028}\u{b}-> B") == refused("1:5", "U+2028")
}

expect verdict("A B; A ->> B: x\u{c}y") == "1:3: expected an arrow such as ->, --> or ->>"

test "an unclear line break at either end of a line is a space" {
  text = "\u{c}; A ->> B: hi\u{2028}; \u{2029}A ->> B"
  expect sketch(text).messages().map(message => "{message.at} {message.kind} {message.text}")
    == ["2:1 signal hi", "3:2 signal "]
  expect warnings(text) == []
}

// Each of these lines could take in whatever was joined to its end.
fn with_free_text(line: Str) -> Text {
  if line.contains("->") { return "{line}: grüß dich" }
  if line is "alt" | "opt" | "loop" | "else" { "{line} so" } else { "{line}\n# why" }
}

test "with any line break between two lines, the text is refused or has all of its steps" {
  // These are the mandatory breaks of Unicode's line breaking algorithm.
  line_break = each("\n", "\r", "\r\n", "\u{b}", "\u{c}", "\u{85}", "\u{2028}", "\u{2029}")
  for seed in 0..300 {
    var rng = random.new(seed)
    script = scripts.draw(seed, 2 + seed % 10, scripts.Act.all, scripts.with_exits)
    lines = script.text.lines().map(with_free_text).join("\n").lines().map(line => "{line}")
    cut = 1 + rng.below(lines.size - 1)
    pasted = lines[..cut].join("\n") + line_break + lines[cut..].join("\n")
    diagram = sequence.parse(pasted) catch _ { continue }
    expect (pasted, diagram.steps) == (pasted, sequence.parse(lines.join("\n")).steps)
  }
}

const scraps: List<Text> = [
  "A ->> B",
  "A",
  "é",
  "客",
  "#",
  ":",
  "\"",
  "opt",
  "else",
  "->",
  " ",
  "\t",
  "\u{a0}",
  "\u{2003}",
] + line_breaks.map(((line_break, _)) => line_break)

test "a line is refused at the first unclear line break inside it, and any other is a space" {
  for seed in 0..5000 {
    var rng = random.new(seed)
    line = List.filled_by(1 + seed % 7, _ => scraps[rng.below(scraps.size)]).join("")
    chars = line.char_list()
    inside = List.filled_by(chars.size, i => i).filter_map(i => {
      (_, code) = try line_breaks.first_where(((line_break, _)) => line_break == "{chars[i]}")
      if [chars[..i], chars[i..]].any(side => side.all(char => char.is_space())) { return none }
      refused("2:{i + 1}", code)
    })

    var spaced = line
    for (line_break, _) in line_breaks { spaced = spaced.replace(line_break, " ") }
    expected = inside.first() else verdict("A ->> B\n{spaced}")
    expect (line, verdict("A ->> B\n{line}")) == (line, expected)
  }
}
