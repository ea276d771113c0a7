import sequence { Location, Message, Number }
import ./helpers { only_message, sketch, verdict }

test "a message has a place, two ends and a text" {
  expect only_message("\n  Client -> Server: hello ") == Message {
    at: Location { line: 2, column: 3 },
    number: Number { parts: [1] },
    sender: "Client",
    receiver: "Server",
    kind: :call,
    text: "hello",
  }
}

expect only_message(each("A -> B", "B <- A")) is Message { sender: "A", kind: :call, .. }
expect only_message(each("A-->B", "B<--A")) is Message { sender: "A", kind: :reply(_), .. }
expect only_message(each("A ->> B", "B <<- A")) is Message { sender: "A", kind: :signal, .. }

test "a name is a word in any script, or anything in quotes" {
  name = each("auth-service", "db.main_2", "Küche", "सेवा", "客户", "خادم٢")
  expect only_message("{name}-->{name}").sender == name
  expect only_message(`"Web: a -> b" -> " B ": x`)
    is Message { sender: "Web: a -> b", receiver: "B", .. }
}

test "the text runs to the end of the line, and may be left out" {
  expect only_message(`A -> B: x: "y -> z # 1`).text == `x: "y -> z # 1`
  expect only_message(each("A -> B", "A -> B:")).text == ""
}

test "comments, blank lines, a byte order mark and any line ending are understood" {
  ending = each("\n", "\r\n", "\r")
  message =
    only_message(["\u{feff}# intro", " \t", "A\u{a0}-> B: hi", "  # A -> C", ""].join(ending))
  expect message.at.line == 3 and message.sender == "A" and message.text == "hi"
}

test "a line that starts with # is a comment, unless that's in a quoted name" {
  diagram = sketch(`#general ->> Bot: hi; "#general" ->> Bot: hi`)
  expect diagram.steps is [:message(message)]
    and message is Message { sender: "#general", receiver: "Bot", kind: :signal, .. }
    and "{message.at}" == "2:1"
  expect diagram.warnings == []
}

expect verdict("A -> B\nWeb Client -> B") == "2:5: expected an arrow such as ->, --> or ->>"
expect verdict("Küche -> : hi") == "1:10: expected a participant's name"
expect verdict(`"" -> B`) == "1:1: expected a participant's name"
expect verdict("A -> B hi") == "1:8: expected a colon before the text"
expect verdict(`A -> "B: hi`) == "1:6: this quote isn't closed"

// An arrow from another notation mustn't be read as a message to someone called "-B".
expect verdict(each("A->>-B", "A<<--B")) == "1:5: expected a participant's name"

test "two joined files may each begin with a byte order mark, which isn't a column" {
  diagram = sketch("\u{feff}A -> B; \u{feff}# two; \u{feff}B --> A")
  (first, third) = (Location { line: 1, column: 1 }, Location { line: 3, column: 1 })
  expect diagram.messages().map(message => (message.at, message.kind))
    == [(first, :call), (third, :reply([first]))]
  expect diagram.warnings == []
}

test "a line only loses one mark, at its very start, and the text loses one more" {
  expect verdict("A ->> B\n\u{feff}\u{feff}A ->> B") == "2:1: expected a participant's name"
  expect verdict("A ->> B\n \u{feff}A ->> B") == "2:2: expected a participant's name"
  expect only_message("\u{feff}\u{feff}A ->> B").at.column == 1
  expect verdict("\u{feff}\u{feff}\u{feff}A ->> B") == "1:1: expected a participant's name"
}

expect only_message("A ->> B: x\u{feff}y").text == "x\u{feff}y"
