// Follows participants being created and destroyed, and flags the steps that may find one in the
// wrong state.
import ./history { History, Role, Use }
import ./tree { Block, Branch, EventKind, Step }
import ./warnings { Warning }

pub fn check(steps: [Step]) -> List<Warning> {
  uses = steps_history(steps).uses
  latecomers = find_latecomers(uses)

  var found = List<Warning>()
  for use in uses {
    Use { at, participant, role, past } = use
    is_late = latecomers.has(participant)
    if role == :created {
      if past.created or (past.untouched and not is_late) {
        found.push(Warning { at, concern: :already_exists(participant) })
      }
    } else {
      if past.untouched and is_late {
        found.push(Warning { at, concern: :not_created(participant) })
      }

      if past.destroyed { found.push(Warning { at, concern: :destroyed(participant) }) }
    }
  }

  found
}

// Returns the participants that don't exist at the start: those with a create above any destroy.
fn find_latecomers(uses: [Use]) -> Set<Text> {
  var seen = Set<Text>(), latecomers = Set<Text>()
  for use in uses {
    is_first = use.role != :takes_part and seen.add(use.participant)
    if is_first and use.role == :created { latecomers.add(use.participant) }
  }

  latecomers
}

fn steps_history(steps: [Step]) -> History {
  var history = History {}
  for step in steps { history = history.then(step_history(step)) }
  history
}

fn step_history(step: Step) -> History {
  match step {
    :message(message) => {
      sent = History.of(message.at, message.sender, :takes_part)
      if message.receiver == message.sender { return sent }
      sent.then(History.of(message.at, message.receiver, :takes_part))
    }
    :event(event) => History.of(event.at, event.participant, role_in(event.kind))
    :block(block) => block_history(block)
    :note(_) => History {}
  }
}

fn block_history(block: Block) -> History {
  once = branches_history(block.branches, is_parallel: block.kind == :par)
  entered = if block.kind == :loop { once.repeated() } else { once }
  if block.may_be_skipped() { entered.either(History {}) } else { entered }
}

// Joining two histories takes time for both, so the branches are joined by halves.
fn branches_history(branches: [Branch], is_parallel: Bool) -> History {
  if branches.is_empty() { return History {} }
  if branches is [only] { return steps_history(only.steps) }

  half = branches.size / 2
  first = branches_history(branches[..half], is_parallel)
  second = branches_history(branches[half..], is_parallel)
  if is_parallel { first.alongside(second) } else { first.either(second) }
}

table role_in(kind: EventKind) -> Role {
  :activate or :deactivate(_) => :takes_part
  :create                     => :created
  :destroy                    => :destroyed
}
