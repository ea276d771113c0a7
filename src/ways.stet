// Says, for the claims, what happens to calls and activations on the ways through a tree. It
// follows one channel along one way at a time, with a plain stack, and shares only the type Channel
// with the code that pairs them. A loop runs once or not at all, and that round may end early.

part proofs/sight, proofs/ways

import ./layout { Line }
import ./pairing { Channel }
import ./plain_stack { Stack }
import ./tree { Block, BlockKind, Branch, Location, Step }
import ./warnings { Link, Warning }

pub spec type Act = opens | closes | clears | nothing

// What a step does to a channel by itself. A reply closes a call that went the other way.
pub spec fn act(step: Step, channel: Channel) -> Act {
  match step {
    :message(message) if channel is :calls(Link { caller, callee }) => match message.kind {
      :call if message.sender == caller and message.receiver == callee => :opens
      :reply(_) if message.sender == callee and message.receiver == caller => :closes
      else => :nothing
    }
    :event(event) if channel == :activations(event.participant) => match event.kind {
      :activate => :opens
      :deactivate(_) => :closes
      :destroy => :clears
      :create => :nothing
    }
    else => :nothing
  }
}

// One way through some steps. It closes a number of the items that were open before it, or clears
// them all, and leaves some of its own open.
pub spec data Way { closed: Int = 0, clears: Bool = false, opened: Stack = :empty }
  where closed >= 0

// What's left of the items that were open at the start.
pub spec fn Way.leftover(self, start: Stack) -> Stack {
  if @clears { :empty } else { start.without(@closed) }
}

pub spec fn Way.end(self, start: Stack) -> Stack { @opened.above(@leftover(start)) }

// The later way closes what this one opened before it gets to anything older.
pub spec fn Way.then(self, later: Way) -> Way {
  Way {
    closed: @closed + max(later.closed - @opened.size(), 0),
    clears: @clears or later.clears,
    opened: later.end(@opened),
  }
}

// Neither of two parallel parts closes what the other opened.
pub spec fn Way.alongside(self, other: Way) -> Way {
  Way {
    closed: @closed + other.closed,
    clears: @clears or other.clears,
    opened: other.opened.above(@opened),
  }
}

// Every way through the steps, which gets to their end without leaving early.
pub spec fn through(steps: [Step], channel: Channel) -> [Way] {
  claim result.size > 0

  last = steps.last() else return [Way {}]
  each_then_each(through(steps[..steps.size - 1], channel), through_step(last, channel))
}

pub spec fn through_step(step: Step, channel: Channel) -> [Way] {
  claim result.size > 0

  match step {
    :block(block) if block.kind == :par => through_parts(block.branches, channel)

    // Only the way that skips it goes on.
    :block(block) if block.kind is :break | :stop => [Way {}]
    :block(block) if block.kind == :loop => through_one(block.branches, channel)
      + branch_exits(block.branches, channel, :by_break).map(exit => exit.way)
      + [Way {}]

    // A block with a single branch may be skipped.
    :block(block) if block.branches.size == 1 => through_one(block.branches, channel) + [Way {}]
    :block(block) => through_one(block.branches, channel)
    else => match act(step, channel) {
      :opens => [Way { opened: :on(step.at(), :empty) }]
      :closes => [Way { closed: 1 }]
      :clears => [Way { clears: true }]
      :nothing => [Way {}]
    }
  }
}

pub spec fn through_one(alternatives: [Branch], channel: Channel) -> [Way] {
  claim result.size >= alternatives.size

  last = alternatives.last() else return []
  through_one(alternatives[..alternatives.size - 1], channel) + through(last.steps, channel)
}

pub spec fn through_parts(parts: [Branch], channel: Channel) -> [Way] {
  claim result.size > 0

  last = parts.last() else return [Way {}]
  each_alongside_each(through_parts(parts[..parts.size - 1], channel), through(last.steps, channel))
}

pub spec fn each_then_each(firsts: [Way], seconds: [Way]) -> [Way] {
  opaque

  claim every first in firsts {
    every second in seconds { result.has(first.then(second)) }
  }

  claim every way in result {
    any first in firsts {
      any second in seconds { way == first.then(second) }
    }
  }

  last = firsts.last() else return []
  each_then_each(firsts[..firsts.size - 1], seconds) + seconds.map(second => last.then(second))
}

pub spec fn each_alongside_each(firsts: [Way], seconds: [Way]) -> [Way] {
  opaque

  claim every first in firsts {
    every second in seconds { result.has(first.alongside(second)) }
  }

  claim every way in result {
    any first in firsts {
      any second in seconds { way == first.alongside(second) }
    }
  }

  last = firsts.last() else return []
  each_alongside_each(firsts[..firsts.size - 1], seconds)
    + seconds.map(second => last.alongside(second))
}

// A way that leaves some steps early, by the end of the block at `at`.
pub spec data Exit { at: Location, way: Way }

pub spec type Leaving = by_break | by_stop

pub spec fn Leaving.kind(self) -> BlockKind {
  if self == :by_break { :break } else { :stop }
}

// A break gets no further than its loop. A block that would leave a par is refused.
pub spec fn Leaving.is_held_by(self, kind: BlockKind) -> Bool {
  kind == :par or (kind == :loop and self == :by_break)
}

// Every way that leaves the steps by a break, or by a stop.
pub spec fn exits(steps: [Step], channel: Channel, by: Leaving) -> [Exit] {
  last = steps.last() else return []
  earlier = steps[..steps.size - 1]
  exits(earlier, channel, by)
    + each_then_exit(through(earlier, channel), step_exits(last, channel, by))
}

pub spec fn step_exits(step: Step, channel: Channel, by: Leaving) -> [Exit] {
  :block(block) = step else return []
  if by.is_held_by(block.kind) { return [] }
  inner = branch_exits(block.branches, channel, by)
  if block.kind != by.kind() { return inner }
  inner + each_then_exit(through_one(block.branches, channel), [Exit { at: block.at, way: Way {} }])
}

pub spec fn branch_exits(branches: [Branch], channel: Channel, by: Leaving) -> [Exit] {
  last = branches.last() else return []
  branch_exits(branches[..branches.size - 1], channel, by) + exits(last.steps, channel, by)
}

pub spec fn Way.then_exit(self, later: Exit) -> Exit {
  Exit { at: later.at, way: @then(later.way) }
}

pub spec fn each_then_exit(firsts: [Way], seconds: [Exit]) -> [Exit] {
  opaque

  claim every first in firsts {
    every second in seconds { result.has(first.then_exit(second)) }
  }

  claim every exit in result {
    any first in firsts {
      any second in seconds { exit == first.then_exit(second) }
    }
  }

  last = firsts.last() else return []
  each_then_exit(firsts[..firsts.size - 1], seconds) + seconds.map(second => last.then_exit(second))
}

// Every way that ends a whole diagram early: by a stop, or by a break that's in no loop.
pub spec fn early_ends(steps: [Step], channel: Channel) -> [Exit] {
  exits(steps, channel, :by_stop) + exits(steps, channel, :by_break)
}

// Whether some way ends a whole diagram by the block at `at`, and leaves something open.
pub spec fn ends_open(steps: [Step], channel: Channel, at: Location) -> Bool {
  any exit in early_ends(steps, channel) { exit.at == at and exit.way.opened != :empty }
}

// Whether a parsed diagram warns of each such block, and of no other unless it's tangled.
pub spec fn are_exits_reported_rightly(steps: [Step], found: [Warning]) -> Bool {
  every at: Location {
    if found.has(Warning { at, concern: :open_at_exit }) {
      any channel: Channel { ends_open(steps, channel, at) or is_tangled(steps, channel) }
    } else {
      every channel: Channel { not ends_open(steps, channel, at) }
    }
  }
}

pub spec type Finding =
  // A reply and its call, or a deactivation and its activation.
  | pair(Location, Location)
  | nothing_open(Location)
  | left_open(Location)
  | uneven(Location)
  // A create, and its participant, who is the caller or the callee of a call that's open.
  | open_at_create(Location, Text)

// Whether some way through a whole diagram leads to the finding.
pub spec fn can_happen(steps: [Step], channel: Channel, finding: Finding) -> Bool {
  finds(steps, channel, :empty, finding)
    or (finding is :left_open(at) and may_stay_open(steps, channel, at))
}

pub spec fn may_stay_open(steps: [Step], channel: Channel, item: Location) -> Bool {
  (any way in through(steps, channel) { way.opened.has(item) })
    or any exit in early_ends(steps, channel) { exit.way.opened.has(item) }
}

// `start` is what's open when the steps begin.
pub spec fn finds(steps: [Step], channel: Channel, start: Stack, finding: Finding) -> Bool {
  last = steps.last() else return false
  earlier = steps[..steps.size - 1]
  finds(earlier, channel, start, finding)
    or any way in through(earlier, channel) { step_finds(last, channel, way.end(start), finding) }
}

pub spec fn step_finds(step: Step, channel: Channel, start: Stack, finding: Finding) -> Bool {
  match step {
    :block(block) if block.kind == :par => parts_find(block.branches, channel, start, finding)
    :block(block) => (finding == :uneven(block.at) and differ(through_step(step, channel), start))
      or any branch in block.branches { finds(branch.steps, channel, start, finding) }
    :event(event) if event.kind is :create => start != :empty
      and has_party(channel, event.participant)
      and finding == :open_at_create(event.at, event.participant)
    else => act(step, channel) == :closes and finding == closing(step.at(), start)
  }
}

// Whether the channel is for calls to or from `who`.
pub spec fn has_party(channel: Channel, who: Text) -> Bool {
  channel is :calls(link) and (link.caller == who or link.callee == who)
}

// Whether two of the ways leave different items open.
pub spec fn differ(all: [Way], start: Stack) -> Bool {
  any first in all {
    any second in all { first.end(start) != second.end(start) }
  }
}

// A reply pairs with the most recent call that's open.
pub spec fn closing(at: Location, open: Stack) -> Finding {
  if open is :on(latest, _) { :pair(at, latest) } else { :nothing_open(at) }
}

// A part only sees what the parts above it left of the older items.
pub spec fn parts_find(parts: [Branch], channel: Channel, start: Stack, finding: Finding) -> Bool {
  last = parts.last() else return false
  earlier = parts[..parts.size - 1]
  parts_find(earlier, channel, start, finding) or any way in through_parts(earlier, channel) {
    finds(last.steps, channel, way.leftover(start), finding)
  }
}

// Whether the steps have the one case in which more may be reported than can happen: two parts of
// a par use the channel, and what one of them opens and leaves open depends on the way through it.
pub spec fn is_tangled(steps: [Step], channel: Channel) -> Bool {
  any step in steps { step_is_tangled(step, channel) }
}

pub spec fn step_is_tangled(step: Step, channel: Channel) -> Bool {
  :block(block) = step else return false
  is_shared = block.kind == :par and users(block.branches, channel) >= 2
  any branch in block.branches {
    (is_shared and open_differently(through(branch.steps, channel)))
      or is_tangled(branch.steps, channel)
  }
}

pub spec fn open_differently(all: [Way]) -> Bool {
  any first in all {
    any second in all { first.opened != second.opened }
  }
}

pub spec fn users(parts: [Branch], channel: Channel) -> Int {
  parts.count(part => uses(part.steps, channel))
}

pub spec fn uses(steps: [Step], channel: Channel) -> Bool {
  any step in steps { step_uses(step, channel) }
}

pub spec fn step_uses(step: Step, channel: Channel) -> Bool {
  :block(block) = step else return act(step, channel) != :nothing
  any branch in block.branches { uses(branch.steps, channel) }
}

// Whether a parsed diagram reports all that can happen, and nothing else unless it's tangled. A
// create has one warning for all of its channels, so that's left to the next function.
pub spec fn is_reported_rightly(steps: [Step], found: [Warning], channel: Channel) -> Bool {
  every finding: Finding {
    finding is :open_at_create(_, _)
      or if can_happen(steps, channel, finding) {
        is_reported(steps, found, channel, finding)
      } else {
        not is_reported(steps, found, channel, finding) or is_tangled(steps, channel)
      }
  }
}

// Whether it warns of each create that may find a call open, and of no other unless it's tangled.
pub spec fn are_creates_reported_rightly(steps: [Step], found: [Warning]) -> Bool {
  every at: Location, who: Text {
    if found.has(Warning { at, concern: :open_at_create(who) }) {
      any channel: Channel {
        has_party(channel, who)
          and (can_happen(steps, channel, :open_at_create(at, who)) or is_tangled(steps, channel))
      }
    } else {
      every channel: Channel { not can_happen(steps, channel, :open_at_create(at, who)) }
    }
  }
}

pub spec fn is_reported(
  steps: [Step],
  found: [Warning],
  channel: Channel,
  finding: Finding,
) -> Bool {
  lists(steps, channel, finding) or is_warned(found, channel, finding)
}

// Whether the finding is a pair that's in the tree.
pub spec fn lists(steps: [Step], channel: Channel, finding: Finding) -> Bool {
  any step in steps { step_lists(step, channel, finding) }
}

pub spec fn step_lists(step: Step, channel: Channel, finding: Finding) -> Bool {
  if step is :block(block) {
    return any branch in block.branches { lists(branch.steps, channel, finding) }
  }

  act(step, channel) == :closes
    and finding is :pair(at, item)
    and at == step.at()
    and paired_with(step).has(item)
}

pub spec fn paired_with(step: Step) -> [Location] {
  match step {
    :message(message) if message.kind is :reply(calls) => calls
    :event(event) if event.kind is :deactivate(activations) => activations
    else => []
  }
}

// How many places the replies and deactivations list, beyond the first of each.
pub spec fn extra_places(steps: [Step]) -> Int {
  last = steps.last() else return 0
  extra_places(steps[..steps.size - 1]) + step_extra_places(last)
}

pub spec fn step_extra_places(step: Step) -> Int {
  :block(block) = step else return max(paired_with(step).size - 1, 0)
  branch_extra_places(block.branches)
}

pub spec fn branch_extra_places(branches: [Branch]) -> Int {
  last = branches.last() else return 0
  branch_extra_places(branches[..branches.size - 1]) + extra_places(last.steps)
}

pub spec fn is_warned(found: [Warning], channel: Channel, finding: Finding) -> Bool {
  any warning in found { finding_in(warning, channel) == finding }
}

pub spec fn finding_in(warning: Warning, channel: Channel) -> Finding? {
  match warning.concern {
    :unmatched_reply(link) if channel == :calls(link) => Finding.nothing_open(warning.at)
    :unanswered_call(link) if channel == :calls(link) => Finding.left_open(warning.at)
    :uneven_calls(link) if channel == :calls(link) => Finding.uneven(warning.at)
    :not_active(name) if channel == :activations(name) => Finding.nothing_open(warning.at)
    :left_active(name) if channel == :activations(name) => Finding.left_open(warning.at)
    :uneven_activations(name) if channel == :activations(name) => Finding.uneven(warning.at)
    else => none
  }
}

// Whether `item` is a call or an activation that the step at `at` could close: one on its channel,
// above it, and not in another branch of a block that it's in. This doesn't depend on the ways.
pub spec fn is_in_sight(steps: [Step], channel: Channel, at: Location, item: Location) -> Bool {
  last = steps.last() else return false
  earlier = steps[..steps.size - 1]
  is_in_sight(earlier, channel, at, item)
    or (has_act(earlier, channel, :opens, item) and step_has_act(last, channel, :closes, at))
    or (last is :block(block)
      and any branch in block.branches { is_in_sight(branch.steps, channel, at, item) })
}

pub spec fn has_act(steps: [Step], channel: Channel, wanted: Act, at: Location) -> Bool {
  any step in steps { step_has_act(step, channel, wanted, at) }
}

pub spec fn step_has_act(step: Step, channel: Channel, wanted: Act, at: Location) -> Bool {
  :block(block) = step else return act(step, channel) == wanted and step.at() == at
  any branch in block.branches { has_act(branch.steps, channel, wanted, at) }
}
