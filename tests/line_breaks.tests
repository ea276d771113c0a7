// Five characters end a line in some editors and not in others, so a line can't have one inside it.
import ./helpers { sketch, verdict, warnings }

const line_breaks: List<(Text, Text)> = [
  ("\u{b}", "U+000B"),
  ("\u{c}", "U+000C"),
  ("\u{85}", "U+0085"),
  ("\u{2028}", "U+2028"),
  ("\u{2029}", "U+2029"),
]

fn refused(place: Str, code: Str) -> Text {
  "{place}: some editors show {code} as a line break: start a new line here, or remove it"
}

test "a pasted line break is refused, and doesn't swallow the step after it" {
  (line_break, code) = each(line_breaks)
  expect verdict("A ->> B: hi{line_break}destroy B; A ->> B") == refused("1:12", code)
}

expect verdict("# why\u{c}destroy B") == refused("1:6", "U+000C")

test "the first one comes ahead of any other mistake in its line, and of bad nesting" {
  expect verdict("A B\u{2029}C") == refused("1:4", "U+2029")
  expect verdict("end; opt x\u{85}y") == refused("2:6", "U+0085")
  expect verdict("\u{c} é \u{2028}\u{b}-> B") == refused("1:5", "U+2028")
}

expect verdict("A B; A ->> B: x\u{c}y") == "1:3: expected an arrow such as ->, --> or ->>"

test "at either end of a line, they're spaces" {
  text = "\u{c}; A ->> B: hi\u{2028}; \u{2029}A ->> B"
  expect sketch(text).messages().map(message => "{message.at} {message.kind} {message.text}")
    == ["2:1 signal hi", "3:2 signal "]
  expect warnings(text) == []
}
