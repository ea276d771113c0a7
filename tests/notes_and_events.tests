import sequence { Event, Location, Note }
import ./helpers { verdict }

test "a note may span several participants, and introduces those that are new" {
  diagram = sequence.parse("participant Server as S\nnote over Client, S: a: b")
  expect diagram.participants.keys() == ["Server", "Client"]
  expect diagram.steps == [
    :note(Note {
      at: Location { line: 2, column: 1 },
      placement: :over,
      participants: ["Client", "Server"],
      text: "a: b",
    }),
  ]
}

expect sequence.parse("Note left of A: x").steps is [:note(Note { placement: :left, .. })]
expect sequence.parse("note right A").steps is [:note(Note { placement: :right, .. })]
expect verdict("note under A: x") == "1:6: expected over, left of or right of"
expect verdict("note over A B: x") == "1:13: expected a colon before the text"
expect verdict("note over A, : x") == "1:14: expected a participant's name"

test "events name their participant in full" {
  diagram = sequence.parse("participant Job as J\ncreate J\nactivate J\ndeactivate J\ndestroy J")
  expect diagram.steps is [
    :event(Event { participant: "Job", kind: :create, .. }),
    :event(Event { participant: "Job", kind: :activate, .. }),
    :event(Event { participant: "Job", kind: :deactivate(_), .. }),
    :event(Event { participant: "Job", kind: :destroy, .. }),
  ]
}

expect verdict("destroy") == "1:8: expected a participant's name"
expect verdict("destroy A, B") == "1:10: expected the end of the line"
