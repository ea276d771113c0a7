// Follows participants being created and destroyed, and flags the steps that may find one in the
// wrong state.
import ./destruction
import ./history { History, Role, Use }
import ./tree { Block, Branch, EventKind, Location, Step }
import ./warnings { Warning }

pub fn check(steps: [Step]) -> List<Warning> {
  claim every who: Text, at: Location {
    if destruction.meets(steps, who, at, false) {
      result.has(Warning { at, concern: :destroyed(who) })
    }
  }

  claim every warning in result { is_about_lifetime(warning) }

  uses = steps_history(steps).uses
  latecomers = find_latecomers(uses)

  var found = List<Warning>()
  for index, use in uses {
    invariant every done in uses[..index] {
      if done.role == :takes_part and done.past.destroyed {
        found.has(Warning { at: done.at, concern: :destroyed(done.participant) })
      }
    }

    Use { at, participant, role, past } = use
    is_late = latecomers.has(participant)
    if role == :created {
      if past.created or (past.untouched and not is_late) {
        found.push(Warning { at, concern: :already_exists(participant) })
      }
    } else {
      if past.untouched and is_late {
        found.push(Warning { at, concern: :not_created(participant) })
      }

      if past.destroyed { found.push(Warning { at, concern: :destroyed(participant) }) }
    }
  }

  found
}

// Returns the participants that don't exist at the start: those with a create, unless some way
// leads to the first from a destroy above it.
fn find_latecomers(uses: [Use]) -> Set<Text> {
  var seen = Set<Text>(), latecomers = Set<Text>()
  for use in uses {
    is_first = use.role == :created and seen.add(use.participant)
    if is_first and use.past.top_destroy > use.at.line { latecomers.add(use.participant) }
  }

  latecomers
}

fn steps_history(steps: [Step]) -> History {
  claim covers(result, steps)

  var history = History.new()
  for index, step in steps {
    invariant covers(history, steps[..index])

    history = history.then(step_history(step))
  }

  history
}

fn step_history(step: Step) -> History {
  claim covers_step(result, step)

  match step {
    :message(message) => {
      sent = History.of(message.at, message.sender, :takes_part)
      if message.receiver == message.sender { return sent }
      sent.then(History.of(message.at, message.receiver, :takes_part))
    }
    :event(event) => History.of(event.at, event.participant, role_in(event.kind))
    :block(block) => block_history(block)
    :note(_) | :autonumber(_) => History.new()
  }
}

fn block_history(block: Block) -> History {
  claim covers_step(result, :block(block))

  once = branches_history(block.branches, is_parallel: block.kind == :par)
  if block.kind is :break | :stop { return once.as_exit(is_break: block.kind == :break) }
  entered = if block.kind == :loop { once.repeated() } else { once }
  if block.may_be_skipped() { entered.either(History.new()) } else { entered }
}

// Joining two histories takes time for both, so the branches are joined by halves.
fn branches_history(branches: [Branch], is_parallel: Bool) -> History {
  claim every branch in branches { covers_uses(result, branch.steps) }
  claim if is_parallel {
    covers_parts(result, branches)
  } else {
    every branch in branches { covers(result, branch.steps) }
  }

  if branches.is_empty() { return History.new() }
  if branches is [only] { return steps_history(only.steps) }

  half = branches.size / 2
  first = branches_history(branches[..half], is_parallel)
  second = branches_history(branches[half..], is_parallel)
  if is_parallel { first.alongside(second) } else { first.either(second) }
}

table role_in(kind: EventKind) -> Role {
  :activate or :deactivate(_) => :takes_part
  :create                     => :created
  :destroy                    => :destroyed
}

spec fn is_about_lifetime(warning: Warning) -> Bool {
  warning.concern is :destroyed(_) | :not_created(_) | :already_exists(_)
}

// These say that a history misses nothing that destruction.stet says of the steps.

spec fn covers(history: History, steps: [Step]) -> Bool {
  covers_uses(history, steps) and every who: Text, before: Bool {
    (if destruction.ends(steps, who, before) { history.ends(who, before) })
      and if destruction.breaks(steps, who, before) { history.breaks(who, before) }
  }
}

spec fn covers_uses(history: History, steps: [Step]) -> Bool {
  (every who: Text, at: Location, before: Bool {
    if destruction.meets(steps, who, at, before) { history.meets(who, at, before) }
  })
    and (every who: Text, at: Location {
      if destruction.involves(steps, who, at) { history.involves(who, at) }
    })
    and every who: Text {
      if destruction.destroys(steps, who) { history.destroys(who) }
    }
}

spec fn covers_step(history: History, step: Step) -> Bool {
  (every who: Text, before: Bool {
    if destruction.step_ends(step, who, before) { history.ends(who, before) }
  })
    and (every who: Text, before: Bool {
      if destruction.step_breaks(step, who, before) { history.breaks(who, before) }
    })
    and (every who: Text, at: Location, before: Bool {
      if destruction.step_meets(step, who, at, before) { history.meets(who, at, before) }
    })
    and (every who: Text, at: Location {
      if destruction.step_involves(step, who, at) { history.involves(who, at) }
    })
    and every who: Text {
      if destruction.step_destroys(step, who) { history.destroys(who) }
    }
}

spec fn covers_parts(history: History, parts: [Branch]) -> Bool {
  (every who: Text, at: Location {
    if destruction.races(parts, who, at) { history.meets(who, at, false) }
  })
    and (every who: Text {
      if any part in parts { destruction.ends(part.steps, who, false) } { history.ends(who, false) }
    })
    and every who: Text {
      if every part in parts { destruction.ends(part.steps, who, true) } { history.ends(who, true) }
    }
}
