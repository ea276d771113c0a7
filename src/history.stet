// Sums up what a stretch of a diagram does to its participants' lives, on every way through it.
// A history doesn't depend on what comes before its stretch, so a loop only has to be read once.
import ./tree { Location }

// Which of these may be the last to have happened to a participant since the stretch began.
pub data Past { untouched: Bool = false, created: Bool = false, destroyed: Bool = false }

pub type Role = takes_part | created | destroyed

// One step's use of one participant, and what may have happened to it by then.
pub data Use { at: Location, participant: Text, role: Role, past: Past }

pub data History {
  // In the order they were written.
  uses: List<Use> = [],
  // Each participant's past at the end of the stretch. One that isn't listed is untouched.
  endings: Map<Text, Past> = Map(),
}

const untouched = Past { untouched: true }

fn Past.either(self, other: Past) -> Past {
  Past {
    untouched: @untouched or other.untouched,
    created: @created or other.created,
    destroyed: @destroyed or other.destroyed,
  }
}

fn Past.then(self, later: Past) -> Past {
  if later.untouched { @either(Past { ..later, untouched: false }) } else { later }
}

// Either may finish last, and the participant is only untouched if both leave it alone.
fn Past.alongside(self, other: Past) -> Past {
  Past { ..@either(other), untouched: @untouched and other.untouched }
}

// The history of a single use.
pub fn History.of(at: Location, participant: Str, role: Role) -> History {
  var history = History { uses: [Use { at, participant, role, past: untouched }] }
  match role {
    :takes_part => {}
    :created => history.endings[participant] = Past { created: true }
    :destroyed => history.endings[participant] = Past { destroyed: true }
  }

  history
}

pub fn History.ending(self, participant: Str) -> Past { @endings.get(participant) else untouched }

// This stretch runs, and then the later one does.
pub fn History.then(take self, take later: History) -> History {
  for edit use in later.uses { use.past = @ending(use.participant).then(use.past) }
  for name, past in later.endings { @endings[name] = @ending(name).then(past) }
  @uses.append(take later.uses)
  self
}

// Just one of the two stretches runs.
pub fn History.either(take self, take other: History) -> History {
  var endings = Map<Text, Past>()
  for name, past in @endings { endings[name] = past.either(other.ending(name)) }
  for name, past in other.endings { endings[name] = @ending(name).either(past) }
  History { uses: @uses + other.uses, endings }
}

// Both stretches run, with their steps mixed in any order.
pub fn History.alongside(take self, take other: History) -> History {
  uses = raced_by(@uses, other.uses) + raced_by(other.uses, @uses)
  for name, past in other.endings { @endings[name] = @ending(name).alongside(past) }
  History { uses, endings: @endings }
}

// Any of the rivals may come just before any of the uses.
fn raced_by(uses: [Use], rivals: [Use]) -> List<Use> {
  var created = Set<Text>(), destroyed = Set<Text>()
  for rival in rivals {
    if rival.role == :created { created.add(rival.participant) }
    if rival.role == :destroyed { destroyed.add(rival.participant) }
  }

  uses.map(use => {
    raced = Past {
      created: created.has(use.participant),
      destroyed: destroyed.has(use.participant),
    }

    Use { ..use, past: use.past.either(raced) }
  })
}

// The stretch runs once or more. Only the last round that touched a participant matters, so a
// second round can start in every state that a later one can.
pub fn History.repeated(take self) -> History {
  uses = @uses.map(use => {
    Use { ..use, past: use.past.either(@ending(use.participant).then(use.past)) }
  })

  History { uses, endings: @endings }
}
