// Reads each line of a text as one statement, without regard to the lines around it.
import ./cursor { Cursor }
import ./errors { max_name_length }
import ./tree {
  Autonumber, AutonumberValue, BlockKind, Event, EventKind, Location, Message, MessageKind, Note,
  Participant, Placement, Step,
}

pub data Statement { at: Location, content: Content }

// Whether a statement's step is at its own place, and isn't a block, which would take more lines.
pub spec fn Statement.is_one_line(self) -> Bool {
  match @content {
    :step(step) => step is not :block(_) and step.at() == @at
    :leftward(message) => message.at == @at
    else => true
  }
}

pub spec fn go_down(statements: [Statement]) -> Bool {
  every j in 0..statements.size {
    every i in 0..j { statements[i].at.line < statements[j].at.line }
  }
}

// The Text of a line that begins a branch is its label.
pub type Content =
  | declaration(Participant)
  | step(Step)
  // A message whose arrow points left, so that its receiver is mentioned first.
  | leftward(Message)
  | block_start(BlockKind, Text)
  | next_alternative(Text)
  | next_part(Text)
  | block_end

pub spec fn Content.has_short_names(self) -> Bool {
  match self {
    :declaration(participant) => is_short(participant.name)
    :step(:message(message)) | :leftward(message) =>
      is_short(message.sender) and is_short(message.receiver)
    :step(:note(note)) => every name in note.participants { is_short(name) }
    :step(:event(event)) => is_short(event.participant)
    else => true
  }
}

pub spec fn is_short(name: Text) -> Bool { name.char_count() <= max_name_length }

// An arrow comes before any shorter one that it starts with.
table Arrow    | symbol: Str | kind: MessageKind | points_left: Bool {
  signal_right | "->>"       | :signal           | false
  call_right   | "->"        | :call             | false
  reply_right  | "-->"       | :reply([])        | false
  signal_left  | "<<-"       | :signal           | true
  reply_left   | "<--"       | :reply([])        | true
  call_left    | "<-"        | :call             | true
}

pub fn read_all(text: Str) -> List<Statement> {
  claim if succeeds {
    every statement in result {
      statement.is_one_line() and statement.content.has_short_names()
    }
  }

  claim if succeeds { go_down(result) }

  // A lone CR has to end a line too, or the lines after it would be lost in a message's text.
  lines = text.replace("\r\n", "\n").replace("\r", "\n")

  var statements = List<Statement>()
  for index, line in lines.lines() {
    invariant go_down(statements) and every statement in statements {
      statement.at.line <= index and statement.is_one_line() and statement.content.has_short_names()
    }

    // Where files were joined, any line may begin with a byte order mark. Splitting the lines has
    // already dropped one from the start of the text, so two are ignored at the very top.
    var cursor = Cursor.new(index + 1, line.trim_prefix("\u{feff}"))
    cursor.expect_no_line_break()
    if cursor.is_at_end() or cursor.eat("#") { continue }
    at = cursor.location()
    statements.push(Statement { at, content: read_content(cursor, at) })
  }

  statements
}

fn read_content(start: Cursor, at: Location) -> Content {
  claim if succeeds {
    result.has_short_names() and (Statement { at, content: result }).is_one_line()
  }

  var cursor = start
  keyword = cursor.keyword()

  // A word that an arrow follows is a participant's name. But an else or an and could have a label
  // that starts with one, and a message in its place would join two branches with no error.
  if eat_arrow(edit cursor) is not none {
    if keyword is "else" | "and" { fail start.error(:message_or_branch) }
    return read_message(start, at)
  }

  if BlockKind.from_name(keyword) is some(kind) { return :block_start(kind, cursor.text()) }

  match keyword {
    "participant" => :declaration(read_participant(cursor, at, is_actor: false))
    "actor" => :declaration(read_participant(cursor, at, is_actor: true))
    "note" => :step(:note(read_note(cursor, at)))
    "activate" => read_event(cursor, at, :activate)
    "deactivate" => read_event(cursor, at, :deactivate([]))
    "create" => read_event(cursor, at, :create)
    "destroy" => read_event(cursor, at, :destroy)
    "autonumber" => :step(:autonumber(read_autonumber(cursor, at)))
    "else" => :next_alternative(cursor.text())
    "and" => :next_part(cursor.text())
    "end" => {
      cursor.expect_end()
      :block_end
    }
    else => read_message(start, at)
  }
}

fn read_participant(take cursor: Cursor, at: Location, is_actor: Bool) -> Participant {
  name = cursor.name()
  alias: Text? = if cursor.eat_keyword("as") { cursor.name() } else { none }
  cursor.expect_end()
  Participant { at, name, alias, is_actor }
}

fn read_note(take cursor: Cursor, at: Location) -> Note {
  claim terminates
  claim if succeeds {
    every name in result.participants { is_short(name) }
  }

  misplaced = cursor.error(:expected_placement)
  placement = Placement.from_name(cursor.keyword()) else fail misplaced
  if placement != :over { _ = cursor.eat_keyword("of") }

  var participants: List<Text> = [cursor.name()]
  while cursor.eat(",") { participants.push(cursor.name()) }
  Note { at, placement, participants, text: cursor.text_after_colon() }
}

fn read_event(take cursor: Cursor, at: Location, take kind: EventKind) -> Content {
  participant = cursor.name()
  cursor.expect_end()
  :step(:event(Event { at, participant, kind }))
}

fn read_autonumber(take cursor: Cursor, at: Location) -> Autonumber {
  bad_value = cursor.error(:expected_number)
  number = cursor.word().parse_digits(10) else fail bad_value
  value = AutonumberValue.of(number) else fail bad_value
  cursor.expect_end()
  Autonumber { at, value }
}

fn read_message(take cursor: Cursor, at: Location) -> Content {
  left = cursor.name()
  arrow = eat_arrow(edit cursor) else fail cursor.error(:expected_arrow)
  right = cursor.name()
  (sender, receiver) = if arrow.points_left { (right, left) } else { (left, right) }
  message = Message { at, sender, receiver, kind: arrow.kind, text: cursor.text_after_colon() }
  if arrow.points_left { :leftward(message) } else { :step(:message(message)) }
}

fn eat_arrow(edit cursor: Cursor) -> Arrow? {
  for arrow in Arrow.all {
    if cursor.eat(arrow.symbol) { return arrow }
  }

  none
}
