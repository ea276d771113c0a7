// Reads each line of a text as one statement, without regard to the lines around it.
import ./cursor { Cursor }
import ./tree { Location, Message, MessageKind, Step }

pub data Statement { at: Location, content: Content }

pub type Content = step(Step)

// An arrow comes before any shorter one that it starts with.
table Arrow    | symbol: Str | kind: MessageKind | points_left: Bool {
  signal_right | "->>"       | :signal           | false
  call_right   | "->"        | :call             | false
  reply_right  | "-->"       | :reply            | false
  signal_left  | "<<-"       | :signal           | true
  reply_left   | "<--"       | :reply            | true
  call_left    | "<-"        | :call             | true
}

pub fn read_all(text: Str) -> List<Statement> {
  // A lone CR has to end a line too, or the lines after it would be lost in a message's text.
  lines = text.trim_prefix("\u{feff}").replace("\r\n", "\n").replace("\r", "\n")

  var statements = List<Statement>()
  for index, line in lines.lines() {
    var cursor = Cursor.new(index + 1, line)
    if cursor.is_at_end() or cursor.eat("#") { continue }
    at = cursor.location()
    statements.push(Statement { at, content: :step(:message(read_message(edit cursor, at))) })
  }

  statements
}

fn read_message(edit cursor: Cursor, at: Location) -> Message {
  left = cursor.name()
  arrow = eat_arrow(edit cursor) else fail cursor.error(:expected_arrow)
  right = cursor.name()
  (sender, receiver) = if arrow.points_left { (right, left) } else { (left, right) }
  Message { at, sender, receiver, kind: arrow.kind, text: cursor.text_after_colon() }
}

fn eat_arrow(edit cursor: Cursor) -> Arrow? {
  for arrow in Arrow.all {
    if cursor.eat(arrow.symbol) { return arrow }
  }

  none
}
