import sequence { Location, Message, Number }
import ./helpers { only_message, sketch, verdict }

test "a message has a place, two ends and a text" {
  expect only_message("\n  Client -> Server: hello ") == Message {
    at: Location { line: 2, column: 3 },
    number: Number { parts: [1] },
    sender: "Client",
    receiver: "Server",
    kind: :call,
    text: "hello",
  }
}

expect only_message(each("A -> B", "B <- A")) is Message { sender: "A", kind: :call, .. }
expect only_message(each("A-->B", "B<--A")) is Message { sender: "A", kind: :reply(_), .. }
expect only_message(each("A ->> B", "B <<- A")) is Message { sender: "A", kind: :signal, .. }

test "a name is a word in any script, or anything in quotes" {
  name = each("auth-service", "db.main_2", "Küche", "सेवा", "客户", "خادم٢")
  expect only_message("{name}-->{name}").sender == name
  expect only_message(`"Web: a -> b" -> " B ": x`)
    is Message { sender: "Web: a -> b", receiver: "B", .. }
}

test "a message's text runs to the end of the line, and may be left out" {
  expect only_message(`A -> B: x: "y -> z # 1`).text == `x: "y -> z # 1`
  expect only_message(each("A -> B", "A -> B:")).text == ""
}

test "a line that starts with # is a comment, unless that's in a quoted name" {
  diagram = sketch(`#general ->> Bot: hi; "#general" ->> Bot: hi`)
  expect diagram.steps is [:message(message)]
    and message is Message { sender: "#general", receiver: "Bot", kind: :signal, .. }
    and "{message.at}" == "2:1"
  expect diagram.warnings == []
}

expect verdict("A -> B\nWeb Client -> B") == "2:5: expected an arrow such as ->, --> or ->>"
expect verdict("Küche -> : hi") == "1:10: expected a participant's name"
expect verdict(`"" -> B`) == "1:1: expected a participant's name"
expect verdict("A -> B hi") == "1:8: expected a colon before the text"
expect verdict(`A -> "B: hi`) == "1:6: this quote isn't closed"

// An arrow from another notation mustn't be read as a message to someone called "-B".
expect verdict(each("A->>-B", "A<<--B")) == "1:5: expected a participant's name"

test "message_at only finds a message at its own place" {
  diagram = sketch("; note over A; alt; else; A -> B: x; end")
  expect diagram.message_at(Location { line: 5, column: 1 })?.text == "x"
  expect diagram.message_at(Location { line: 5, column: 2 }) is none
  expect diagram.message_at(Location { line: each(-1, 1, 2, 3, 4, 6, 7), column: 1 }) is none
}
