import sequence { Message }

// Parses a text that has one message and nothing else.
pub fn only_message(text: Str) -> Message {
  [:message(message)] = sequence.parse(text).steps else panic("expected one message")
  message
}

// Returns what a user is told about a text that's refused.
pub fn refusal(text: Str) -> Text {
  _ = sequence.parse(text) catch e { return "{e}" }
  "accepted"
}
