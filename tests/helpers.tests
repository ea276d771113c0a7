import sequence { Diagram, Message }

// Parses a text that has one message and nothing else.
pub fn only_message(text: Str) -> Message {
  [:message(message)] = sequence.parse(text).steps else panic("expected one message")
  message
}

// Returns what a user is told about a text that's refused.
pub fn refusal(text: Str) -> Text {
  _ = sequence.parse(text) catch e { return "{e}" }
  "accepted"
}

// Parses a text whose lines are separated by semicolons, to keep a test's sketch on one line.
pub fn sketch(text: Str) -> Diagram { sequence.parse(text.replace("; ", "\n")) }

pub fn verdict(text: Str) -> Text { refusal(text.replace("; ", "\n")) }

pub fn warnings(text: Str) -> List<Text> { sketch(text).warnings.map(warning => "{warning}") }

// Returns, for each reply, the texts of the calls that it answers.
pub fn answered(text: Str) -> List<Text> {
  diagram = sketch(text)
  diagram.messages().filter_map(message => {
    :reply(calls) = message.kind else return none
    calls.map(at => diagram.message_at(at)?.text else "?").join(" or ")
  })
}
