// Keeps track of a diagram's participants, and of the names that they go by.
import ./errors { ParseError }
import ./tree { Location, Participant }

pub type Roster {
  // The declarations, by full name and by alias.
  declared: Map<Text, Participant> = Map(),
  // The participants that have been mentioned so far, in order, by full name.
  pub readonly mentioned: Map<Text, Participant> = Map(),
}

pub fn Roster.new() -> Roster { Roster {} }

// Every declaration has to be made before the first mention, so that an alias means the same on
// every line. One that repeats another is harmless.
pub fn Roster.declare(edit self, participant: Participant) {
  for name in [participant.name, participant.alias else participant.name] {
    earlier = @declared.get_or_insert(name, participant)
    if earlier != (Participant { ..participant, at: earlier.at }) {
      fail ParseError { at: participant.at, mistake: :name_taken(name) }
    }
  }
}

// Returns the full name that a name or an alias stands for, and lists its participant if it's new.
pub fn Roster.mention(edit self, name: Str, at: Location) -> Text {
  participant = @declared.get(name) else Participant { at, name }
  if not @mentioned.has(participant.name) { @mentioned[participant.name] = participant }
  participant.name
}
