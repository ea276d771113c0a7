import sequence { Location, Message, Participant }
import ./helpers { only_message, verdict }

fn names(text: Str) -> List<Text> { sequence.parse(text).participants.keys() }

expect names("") == []
expect names("B -> A\nparticipant C\nA -> D\nD -> B") == ["B", "A", "C", "D"]
expect names("A <- B") == ["A", "B"]
expect names("a -> A") == ["a", "A"]

test "a participant goes by its name or its alias, and the tree has the name" {
  diagram = sequence.parse("Actor \"End User\" AS U\nU -> \"End User\"")
  expect diagram.participants.values() == [
    Participant {
      at: Location { line: 1, column: 1 },
      name: "End User",
      alias: "U",
      is_actor: true,
    },
  ]

  expect diagram.steps is [:message(Message { sender: "End User", receiver: "End User", .. })]
}

test "an alias may be used above its declaration" {
  expect names("S -> C\nparticipant Server as S\nC -> Server") == ["Server", "C"]
}

test "a keyword can be a participant's name" {
  expect only_message("actor -> participant").sender == "actor"
}

test "a name can't stand for two participants" {
  second = each("participant B as X", "participant X", "actor A as X", "participant X as Y")
  expect verdict("participant A as X\n{second}").starts_with("2:1: ")
}

test "a second declaration can't add an alias or change it, since one of the two would be lost" {
  first = each("participant A", "participant A as X")
  expect verdict("{first}\nparticipant A as Y") == "2:1: A is already declared differently"
}

test "a second declaration can't leave out the alias" {
  expect verdict("participant A as X\nparticipant A") == "2:1: A is already declared differently"
}

expect verdict("participant A\nparticipant B as A") == "2:1: A is already declared differently"
expect verdict("participant A as X\nparticipant A as X") == "accepted"
expect verdict("participant A as A") == "accepted"
expect verdict("participant Web Server") == "1:17: expected the end of the line"
expect verdict("participant A as") == "1:17: expected a participant's name"
