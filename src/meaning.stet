// Says, for the claims, what a text's statements amount to. It shares nothing with the builder or
// the roster.
import ./layout { Line }
import ./statements { Statement, go_down, is_short }
import ./tree { Participant }

// The lines that the tree has to have for `statements`, which are the start of `all`.
pub spec fn lines(statements: [Statement], all: [Statement]) -> [Line] {
  last = statements.last() else return []
  lines(statements[..statements.size - 1], all) + statement_lines(last, all)
}

pub spec fn statement_lines(statement: Statement, all: [Statement]) -> [Line] {
  at = statement.at
  match statement.content {
    :declaration(_) => []
    :step(step) => [in_full(layout.first_line(step), all)]
    :leftward(message) => [in_full(layout.first_line(:message(message)), all)]
    :block_start(kind, text) => [Line { at, form: :start(kind), text }]
    :next_alternative(text) => [Line { at, form: :next_branch(:alt), text }]
    :next_part(text) => [Line { at, form: :next_branch(:par), text }]
    :block_end => [Line { at, form: :end }]
  }
}

pub spec fn in_full(line: Line, all: [Statement]) -> Line {
  Line { ..line, names: line.names.map(name => full_name(name, all)) }
}

pub proof fn named_in_full(full: Line, line: Line, all: [Statement]) {
  require full.at == line.at, full.form == line.form, full.text == line.text
  require full.names.size == line.names.size
  require every i in 0..line.names.size { full.names[i] == full_name(line.names[i], all) }
  claim full == in_full(line, all)
}

// A name stands for the first participant that's declared with it, or else for itself.
pub spec fn full_name(name: Text, all: [Statement]) -> Text {
  declaration_of(name, all)?.name else name
}

pub spec fn declaration_of(name: Text, statements: [Statement]) -> Participant? {
  last = try statements.last()
  if declaration_of(name, statements[..statements.size - 1]) is some(earlier) { return earlier }
  :declaration(participant) = last.content else return none
  if participant.name == name or participant.alias == name { participant } else { none }
}

// The full names of those that `statements` mention, once each, in order of first mention.
pub spec fn participants(statements: [Statement], all: [Statement]) -> [Text] {
  last = statements.last() else return []
  mentioning(participants(statements[..statements.size - 1], all), names_in(last), all)
}

pub spec fn mentioning(listed: [Text], names: [Text], all: [Statement]) -> [Text] {
  last = names.last() else return listed
  with_name(mentioning(listed, names[..names.size - 1], all), full_name(last, all))
}

pub spec fn with_name(listed: [Text], name: Text) -> [Text] {
  if listed.has(name) { listed } else { listed + [name] }
}

// From left to right.
pub spec fn names_in(statement: Statement) -> [Text] {
  match statement.content {
    :declaration(participant) => [participant.name]
    :step(step) => layout.first_line(step).names
    :leftward(message) => [message.receiver, message.sender]
    :block_start(_, _) | :next_alternative(_) | :next_part(_) | :block_end => []
  }
}

pub proof fn lines_go_down(statements: [Statement], all: [Statement]) {
  require go_down(statements), every statement in statements { statement.is_one_line() }
  claim layout.go_down(lines(statements, all))
  claim every line in lines(statements, all) {
    any statement in statements { statement.at == line.at }
  }

  if statements.size > 0 { lines_go_down(statements[..statements.size - 1], all) }
}

pub proof fn names_stay_short(statements: [Statement], all: [Statement]) {
  require every statement in statements { statement.content.has_short_names() }
  require every statement in all { statement.content.has_short_names() }
  claim every line in lines(statements, all) {
    every name in line.names { is_short(name) }
  }

  last = statements.last() else return
  names_stay_short(statements[..statements.size - 1], all)
  prove every name in names_in(last) { is_short(full_name(name, all)) } by {
    full_name_is_short(name, all)
  }
}

proof fn full_name_is_short(name: Text, all: [Statement]) {
  require is_short(name), every statement in all { statement.content.has_short_names() }
  claim is_short(full_name(name, all))

  if all.size > 0 { full_name_is_short(name, all[..all.size - 1]) }
}
