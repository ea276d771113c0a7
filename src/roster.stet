// Keeps track of a diagram's participants, and of the names that they go by.
import ./errors { ParseError }
import ./meaning
import ./statements { Statement }
import ./tree { Location, Participant }

pub type Roster {
  pub readonly statements: ProofOnly<List<Statement>>,
  // The declarations, by full name and by alias.
  declared: Map<Text, Participant>,
  // The participants that have been mentioned so far, in order, by full name.
  pub readonly mentioned: Map<Text, Participant> = Map(),
}
  claim are_declarations_of(@declared, @statements)

// Every declaration is read before the first mention, so that an alias means the same on every
// line. One that repeats another is harmless.
pub fn Roster.new(statements: [Statement]) -> Roster {
  claim if succeeds {
    result.statements == statements and result.mentioned.is_empty()
  }

  var declared = Map<Text, Participant>()
  for index, statement in statements {
    invariant are_declarations_of(declared, statements[..index])

    :declaration(participant) = statement.content else continue
    for name in [participant.name, participant.alias else participant.name] {
      earlier = declared.get_or_insert(name, participant)
      if earlier != (Participant { ..participant, at: earlier.at }) {
        fail ParseError { at: participant.at, mistake: :name_taken(name) }
      }
    }
  }

  Roster { statements: proof_only(statements), declared }
}

// Returns the full name that a name or an alias stands for, and lists its participant if it's new.
pub fn Roster.mention(edit self, name: Str, at: Location) -> Text {
  claim result == meaning.full_name(name, @statements) and @statements == old @statements
  claim @mentioned.keys() == meaning.with_name(old @mentioned.keys(), result)

  participant = @declared.get(name) else Participant { at, name }
  if not @mentioned.has(participant.name) { @mentioned[participant.name] = participant }
  participant.name
}

spec fn are_declarations_of(declared: Map<Text, Participant>, statements: [Statement]) -> Bool {
  every name: Text {
    declared.get(name) == meaning.declaration_of(name, statements)
  }
}
