// A line that starts with else or and begins a branch, or is refused. It's never a message.
import sequence
import unicode
import ./helpers { answered, sketch, verdict, warnings }

const ambiguous =
  "this could be a message or a new branch: put the name in quotes, or start the label with a word"

fn cache_lookup(fourth: Str) -> Text {
  "Client -> Cache: get\nalt hit\nCache --> Client: value\n{fourth}\nCache --> Client: miss\nend"
}

test "an else whose label starts with an arrow is refused, since it could be a message" {
  fourth = each("else -> fallback", "else -> fall back to cache", "ELSE<-1")
  expect verdict(cache_lookup(fourth)) == "4:1: {ambiguous}"
}

test "an arrow may come later in an else's label" {
  text = cache_lookup("else miss -> fallback")
  expect sketch(text).steps is [_, :block(block)] and block.branches.size == 2
  expect answered(text) == ["get", "get"] and warnings(text) == []
}

expect verdict("par\nA ->> B\nand ->> audit\nend") == "3:1: {ambiguous}"
expect verdict("And --> B: x") == "1:1: {ambiguous}"
expect verdict("end\nelse -> x") == "2:1: {ambiguous}"

test "the words `else` and `and` are names in quotes, or later in a line" {
  diagram = sketch(`"else" ->> and: x; End ->> Loop: y; else-1 ->> and: z`)
  expect diagram.messages().map(message => "{message.number} {message.kind}")
    == ["1 signal", "2 signal", "3 signal"]
  expect diagram.participants.keys() == ["else", "and", "End", "Loop", "else-1"]
  expect diagram.warnings == []
}

const arrows: List<Text> = ["->", "-->", "->>", "<-", "<--", "<<-"]

const scraps: List<Text> =
  arrows + [" ", "\t", "\u{a0}", "-", "<", ">", ":", "\"", "B", "1", "else"]

test "whatever follows an else or an and, it begins a branch or is refused" (picks: List<u8>) {
  (start, word) = each(("alt", "else"), ("alt", "eLSe"), ("par", "and"), ("par", "AND"))
  rest =
    each(" ", "\u{a0}", "->", "<") + picks.map(pick => scraps[Int(pick) % scraps.size]).join("")
  text = "{start}\nA ->> B\n  {word}{rest}\nA ->> B\nend"
  label = unicode.trim(rest)
  if arrows.any(arrow => label.starts_with(arrow)) {
    expect verdict(text) == "3:3: {ambiguous}"
  } else {
    diagram = sequence.parse(text)
    expect diagram.participants.keys() == ["A", "B"]
    expect diagram.steps is [:block(block)]
      and block.branches.map(branch => branch.label) == ["", label]
  }
}

test "every keyword but `else` and `and` is a name before any arrow" {
  name = each(
    "alt",
    "opt",
    "loop",
    "par",
    "break",
    "stop",
    "end",
    "note",
    "participant",
    "actor",
    "activate",
    "deactivate",
    "create",
    "destroy",
  )
  expect sketch("{name} {each(arrows)} else").participants.keys() == [name, "else"]
}
