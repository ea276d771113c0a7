import ./helpers { answered, sketch, warnings }

test "a reply pairs with the most recent unanswered call going the other way" {
  text = "A -> B: x; A -> B: y; B -> A: back; A -> C: z; B --> A; B --> A; C --> A; A --> B"
  expect answered(text) == ["y", "x", "z", "back"] and warnings(text) == []
}

expect answered("A -> A: think; A --> A") == ["think"]
expect answered("participant Server as S; A -> S: x; Server --> A") == ["x"]
expect warnings("A ->> B") == []
expect warnings("A ->> B; B --> A") == ["2:1: there may be no open call from A to B for this reply"]

expect warnings("A -> B; A --> B") == [
  "1:1: this call from A to B may never be answered",
  "2:1: there may be no open call from B to A for this reply",
]

test "each alternative may answer a call from before the block" {
  text = "A -> B: x; alt; B --> A; else; B --> A; end"
  expect answered(text) == ["x", "x"] and warnings(text) == []
}

test "a reply doesn't pair with a call in another alternative" {
  expect answered("A -> B: x; alt; A -> B: y; else; B --> A; end") == ["x"]
  expect answered("alt; A -> B: y; else; B --> A; end") == [""]
}

test "alternatives that leave different calls open are reported, even if there are as many" {
  text = "alt; A -> B: x; else; A -> B: y; end; B --> A"
  expect answered(text) == ["x or y"]
  expect warnings(text)
    == ["1:1: the ways through this block leave different calls from A to B open"]
}

test "a call that only some ways answer is reported" {
  block =
    each("opt; B --> A; end", "alt; B --> A; end", "alt; else; B --> A; end", "loop; B --> A; end")
  expect warnings("A -> B; {block}") == [
    "1:1: this call from A to B may never be answered",
    "2:1: the ways through this block leave different calls from A to B open",
  ]
}

expect warnings("A -> B; loop; A -> B; opt; A -> B; B --> A; end; B --> A; end; B --> A") == []
expect answered("A -> B: x; opt; A -> B: y; end; B --> A; B --> A") == ["x or y", "x"]

test "a reply in a loop only lists the call of the first round, and the loop is reported" {
  text = "A -> B: x; A -> B: y; loop; B --> A; end"
  expect answered(text) == ["y"]
  expect warnings(text) == [
    "1:1: this call from A to B may never be answered",
    "2:1: this call from A to B may never be answered",
    "3:1: the ways through this block leave different calls from A to B open",
  ]
}

test "200 optional calls, with 2^200 ways through them, are all followed" {
  diagram = sketch("opt; A -> B; end; ".repeat(200) + "B --> A")
  expect diagram.messages()[200].kind is :reply(calls) and calls.size == 200
}

test "a reply doesn't pair with a call in another parallel part" {
  expect answered("A -> B: x; par; A -> B: y; and; B --> A; end; B --> A") == ["x", "y"]
  expect answered("par; A -> B: y; and; B --> A; end") == [""]
}

test "the calls of every parallel part are open after the block" {
  text =
    "A -> B: x; par; A -> B: y; and; A -> C: c; A -> B: z; end; C --> A; B --> A; B --> A; B --> A"
  expect answered(text) == ["c", "z", "y", "x"] and warnings(text) == []
}

test "two parallel parts can't both answer one call" {
  text = "A -> B: x; par; B --> A; and; B --> A; end"
  expect answered(text) == ["x", ""]
  expect warnings(text) == ["5:1: there may be no open call from A to B for this reply"]
}

// Both branches of the outer opt may leave the call open or not, but on one way they differ.
test "a block is reported even if it was already uncertain which calls were open" {
  diagram = sketch("opt; A -> B; end; opt; opt; B --> A; end; end")
  uneven = diagram.warnings.filter(warning => warning.concern is :uneven_calls(_))
  expect uneven.map(warning => warning.at.line) == [1, 4, 5]
}

test "an uneven block in the only part that uses a caller and callee causes no false alarms" {
  text = "A -> B: x; par; opt; B --> A; A -> B: y; end; and; A ->> C; end; B --> A"
  expect answered(text) == ["x", "x or y"]
  expect warnings(text)
    == ["3:1: the ways through this block leave different calls from A to B open"]
}

test "calls keep their order through pars that are nested deeply enough to be compacted" {
  var text = "alt; A -> B: x; else; A -> B: y; end; "
  for level in 0..30 { text = "par; A -> B: {level}; and; {text}end; " }
  expect answered("A -> B: first; {text}" + "B --> A; ".repeat(32))
    == ["x or y"] + List.filled_by(30, level => "{level}") + ["first"]
}

test "what a break leaves open is kept when pars around it or below it are compacted" {
  var text = "loop; break; A -> B: x; end; end; "
  for level in 0..30 { text = "par; A -> B: {level}; and; {text}end; " }
  expect answered("loop; break; A -> B: early; end; {text}end; B --> A") == ["early or 0 or x"]
}
