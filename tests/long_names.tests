// Each use of an alias gets a copy of the full name, so a name's length is limited.
import ./helpers { only_message, sketch, verdict }

const too_long = "a name or an alias can't have more than 200 characters"

test "a name may have 200 characters, without its quotes or the spaces inside them" {
  name = "é".repeat(200)
  expect only_message("A ->> " + each(name, "\"  {name}  \"")).receiver == name
}

test "a name of more than 200 characters is refused where it starts" {
  name = "é".repeat(201)
  expect verdict("A ->> " + each(name, "\"{name}\"", "\"  {name}  \"")) == "1:7: {too_long}"
}

expect verdict("participant X as " + "x".repeat(201)) == "1:18: {too_long}"

test "an alias can't turn a small text into a huge result" {
  text = "participant {"x".repeat(40_000)} as A\n" + "A -> A\n".repeat(each(1, 5000))
  expect verdict(text) == "1:13: {too_long}"
}

test "a long name is a line that can't be read, so it comes before a clash or bad nesting" {
  text = "end\nparticipant A\nactor A\ncreate {"x".repeat(201)}"
  expect verdict(text + each("", "\nA ->")) == "4:8: {too_long}"
}

test "labels and texts have no limit on their length" {
  long = "x".repeat(5000)
  [:block(block)] = sketch("opt {long}; A ->> B: {long}; note over A: {long}; end").steps
    else panic("expected a block")
  expect block.branches[0].label == long
  expect block.branches[0].steps is [:message(message), :note(note)]
    and message.text == long
    and note.text == long
}

// The @ is where the name goes.
const lines_with_names: List<Text> = [
  "@ -> B",
  "A <<- @: x",
  "participant @",
  "actor @ as B",
  "participant A as @",
  "note over @",
  "note left of A, @: x",
  "activate @",
  "deactivate @",
  "create @",
  "destroy @",
]

test "any name in any line may have 200 characters and no more, whatever their bytes" {
  line = each(lines_with_names)
  quote = each("", "\"")
  letter = each("x", "客", "𝒜", "\u{301}")
  expect verdict(line.replace("@", quote + letter.repeat(200) + quote)) == "accepted"
  expect verdict(line.replace("@", quote + letter.repeat(201) + quote))
    == "1:{line.cut('@').0.size + 1}: {too_long}"
}
