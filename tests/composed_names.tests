// A name is taken in Unicode's composed form, so it's the same however its accents were typed.
import ./helpers { answered, only_message, sketch, verdict, warnings }

const composed = "Caf\u{e9}"
const decomposed = "Cafe\u{301}"

test "a name is one participant whether it's composed or not, and a text stays as written" {
  text = "destroy {composed}; A ->> {decomposed}: e\u{301}"
  expect sketch(text).participants.keys() == [composed, "A"]
  expect warnings(text) == ["2:1: {composed} may have been destroyed"]
  expect sketch(text).messages()[0].text == "e\u{301}"
}

test "a reply answers a call whose names were composed differently" {
  text = "{decomposed} -> B: x; B --> \"{composed}\""
  expect answered(text) == ["x"] and warnings(text) == []
}

expect verdict("participant X as \u{e9}; participant Y as e\u{301}")
  == "2:1: \u{e9} is already declared differently"

// Columns count what was written.
expect verdict("e\u{301} B") == "1:4: expected an arrow such as ->, --> or ->>"

test "the limit on a name is on its composed form, whether that's shorter or longer" {
  (written, name) = each(
    ("e\u{301}".repeat(200), "\u{e9}".repeat(200)),
    ("\u{3b1}\u{313}\u{300}\u{345}".repeat(200), "\u{1f82}".repeat(200)),
    ("\u{958}".repeat(100), "\u{915}\u{93c}".repeat(100)),
  )

  expect only_message("A ->> {written}").receiver == name
  expect verdict("A ->> {written}" + each("e\u{301}", "x"))
    == "1:7: a name or an alias can't have more than 200 characters"
}

test "names that only differ in case, or only look alike, are still different" {
  expect sketch("db ->> DB; \u{fb01}le ->> file").participants.size == 4
}
