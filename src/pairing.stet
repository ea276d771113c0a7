// Pairs each reply with its call, and each deactivation with its activation, on every way through a
// diagram at once.

part pairing/choices, pairing/exits, pairing/loops, pairing/pars, pairing/parties, pairing/watchers
part proofs/every_channel, proofs/exact_pairing, proofs/exits, proofs/pairing, proofs/parties

import ./errors { ParseError }
import ./layout
import ./plain_stack { Stack }
import ./stacks { Graph, Mark, Stacks }
import ./tree { Block, BlockKind, Branch, Event, Location, Message, Step }
import ./warnings { Concern, Link, Warning }
import ./ways { Exit, Finding, Leaving, Way }

// Each channel has a stack of its own, of what's open on it.
pub type Channel = calls(Link) | activations(Text)

// How much a stack's height changes on the ways through some steps.
type Growth = exactly(Int) | varies | cleared

// What a branch leaves open on a channel, and its growth since the branch began.
data Change { open: Stacks, growth: Growth, listed: ProofOnly<List<Stack>> }

// Has the channels that a branch has used.
type Changes = Map<Channel, Change>

// Has a change for each of a block's branches that used the channel.
type Outcomes = Map<Channel, List<Change>>

type Pairing {
  graph: Graph = Graph.new(),
  // The changes of the branch that's being followed, and of those around it, outermost first. A
  // branch only holds what it changed, so its cost doesn't grow with the number of participants.
  changes: Changes = Map(),
  outer_changes: List<Changes> = [],
  watchers: Watchers = Watchers {},
  busy_creates: List<BusyCreate> = [],
  warnings: List<Warning> = [],
  // How many more places the replies and deactivations may list, beyond the first of each.
  spare_places: Size,
}
  claim are_in(@changes, @graph) and every changes in @outer_changes { are_in(changes, @graph) }
  claim @watchers.breaks.is_in(@graph) and @watchers.breaks.is_current(@outer_changes, @changes)
  claim @watchers.stops.is_in(@graph) and @watchers.stops.is_current(@outer_changes, @changes)
  claim @watchers.parties.is_current(@outer_changes, @changes)
  claim every create in @busy_creates { create.has_cause() }
  claim every warning in @warnings { warning.concern is not :open_at_exit | :open_at_create(_) }

// Fills in what each reply and deactivation closes, and returns warnings in no particular order.
// It goes down the page, and fails as soon as they list more than `spare_places` extra places.
pub fn pair_steps(edit steps: List<Step>, spare_places: Size) -> List<Warning> {
  claim if succeeds {
    layout.are_alike(steps, old steps) and ways.extra_places(steps) <= spare_places
  }

  claim if succeeds and layout.go_down(layout.lines(steps)) {
    every channel: Channel { ways.is_reported_rightly(steps, result, channel) }
  }

  claim if succeeds and layout.go_down(layout.lines(steps)) {
    ways.are_exits_reported_rightly(steps, result)
      and ways.are_creates_reported_rightly(steps, result)
  }

  var pairing = Pairing { spare_places }
  spec start = pairing
  changes = pairing.follow_branch(edit steps)
  spec followed = pairing
  prove every by: Leaving, each: Channel {
    start.point(by, each) == (Point { open: [:empty], drift: Drift {} })
      and start.trail(by, each) == (Trail {})
  }

  prove followed.has_ended(steps)
  outcomes = pairing.last_ends(changes)
  for channel, ends in outcomes {
    invariant pairing.continues(followed) and pairing.keeps_exits(followed)
    invariant every each: Channel {
      if _rest.has(each) {
        pairing.view(each).faults == followed.view(each).faults
      } else {
        finishes(ends_on(outcomes, each), followed.view(each).faults, pairing.view(each).faults)
      }
    }

    pairing.warn_of_left_open(channel, ends)
  }

  spec finished = pairing
  (at_exits, at_creates) = (pairing.exit_warnings(), pairing.create_warnings())
  var found = pairing.warnings
  found.append(at_exits)
  found.append(at_creates)
  proof if layout.go_down(layout.lines(steps)) {
    after_diagram(finished, followed, start, steps, changes, outcomes, found)
  }

  found
}

// Returns what's open when the conversation ends, whether that's early or after `changes`.
fn Pairing.last_ends(self, changes: Changes) -> Outcomes {
  proved require are_in(changes, @graph)
  claim are_all_in(result, @graph) and @has_last_ends(changes, result)

  var outcomes = @watchers.stops.ends
  for channel, ends in @watchers.breaks.ends {
    invariant are_all_in(outcomes, @graph)
    invariant every each: Channel {
      ends_on(outcomes, each)
        == ends_on(@watchers.stops.ends, each)
          + if _rest.has(each) { [] } else { ends_on(@watchers.breaks.ends, each) }
    }

    outcomes.get_or_insert(channel, []).extend(ends)
  }

  collect(edit outcomes, changes, proof_only(@graph))
  outcomes
}

fn Pairing.warn_of_left_open(edit self, channel: Channel, ends: [Change]) {
  proved require ends.size > 0 and every end in ends { end.is_in(@graph) }
  spec before = (old self).view(channel).faults
  claim @only_changed(channel, old self) and finishes(ends, before, @view(channel).faults)

  open = @graph.union(ends.map(end => end.open))
  prove every stack: Stack {
    @graph.listed(open).has(stack) == any end in ends { end.listed.has(stack) }
  }

  items = @graph.items(open)
  prove every at: Location { items.has(at) == hold(stacks_in(ends), at) }
  for index, at in items {
    invariant @only_changed(channel, old self)
      and warns_of(items[..index], before, @view(channel).faults)

    @warn(at, :left_open, channel)
  }
}

fn Pairing.exit_warnings(self) -> List<Warning> {
  claim every warning: Warning {
    result.has(warning) == (warning.concern == :open_at_exit and @blames(warning.at))
  }

  (@watchers.breaks.culprits + @watchers.stops.culprits).map(culprit => Warning {
    at: culprit.at,
    concern: :open_at_exit,
  })
}

fn Pairing.create_warnings(self) -> List<Warning> {
  claim every warning: Warning { result.has(warning) == @flags_create(warning) }

  @busy_creates.map(create => Warning {
    at: create.at,
    concern: :open_at_create(create.participant),
  })
}

// Returns the branch's changes without applying them.
fn Pairing.follow_branch(edit self, edit steps: List<Step>) -> Changes {
  proved require @can_exit(1)
  claim terminates
  claim if succeeds { layout.are_alike(steps, old steps) }
  claim if succeeds {
    @continues(old self) and identical(@changes, old @changes) and are_in(result, @graph)
  }

  claim if succeeds {
    @has_tried(old self, steps, result) and @has_tracked(old self, steps)
  }

  claim if succeeds { @has_spent(old self, ways.extra_places(steps)) }

  @enter_branch()
  @follow_steps(edit steps)
  @leave_branch()
}

fn Pairing.enter_branch(edit self) {
  spec start = old self
  claim identical(self, Pairing {
    ..start,
    changes: @changes,
    outer_changes: start.outer_changes + [start.changes],
  })

  claim @has_entered(start)

  @outer_changes.push(replace(edit @changes, Map()))
}

fn Pairing.leave_branch(edit self) -> Changes {
  spec start = old self
  claim identical(@outer_changes + [@changes], start.outer_changes)
    and identical(result, start.changes)
  claim identical(@graph, start.graph) and @warnings == start.warnings and @has_spent(start, 0)
  claim @busy_creates == start.busy_creates
  claim @keeps_exits(start)
    and @watchers.breaks.depth == start.watchers.breaks.depth
    and @watchers.stops.depth == start.watchers.stops.depth

  @watchers.mark_all_stale(@changes)
  outer = @outer_changes.pop() else panic("each branch pops what it pushed")
  replace(edit @changes, outer)
}

fn Pairing.follow_steps(edit self, edit steps: List<Step>) {
  spec start = old self
  proved require @can_exit(0)
  claim if succeeds { layout.are_alike(steps, old steps) and @continues(start) }
  claim if succeeds { @has_run(start, steps) and @has_tracked(start, steps) }
  claim if succeeds { @has_spent(start, ways.extra_places(steps)) }

  spec var done = List<Step>()
  for index, edit step in steps {
    invariant @continues(start)
      and done == steps[..index]
      and @has_spent(start, ways.extra_places(done))
    invariant every each: Channel { agrees(done, each, start.view(each), @view(each)) }

    // The exits have gained just the ways that leave those steps early.
    invariant @has_tracked(start, done)

    spec before = self
    @follow_step(edit step)
    proof after_step_exits(self, before, start, done, step)
    spec done = done + [step]
  }

  prove done == steps
}

fn Pairing.follow_step(edit self, edit step: Step) {
  proved require @can_exit(0)
  claim if succeeds {
    layout.is_like(step, old step) and @has_followed(old self, step)
  }

  claim if succeeds { @has_tracked_step(old self, step) }
  claim if succeeds { @has_spent(old self, ways.step_extra_places(step)) }

  match edit step {
    :message(message) => @follow_message(edit message)
    :block(block) => match block.kind {
      // allow(deep-input): the builder refuses blocks that are nested deeper than max_nesting.
      :alt | :opt => @follow_choice(edit block)
      :loop => @follow_loop(edit block)
      :par => @follow_parts(edit block)
      :break | :stop => @follow_exit(edit block)
    }
    :event(event) => @follow_event(edit event)
    :note(_) | :autonumber(_) => {}
  }

  proof if step is not :block(_) {
    after_simple_step(self, old self, step)
    after_no_exits(self, old self, step)
  }
}

fn Pairing.follow_message(edit self, edit message: Message) {
  claim if succeeds { layout.is_like(:message(message), :message(old message)) }
  claim if succeeds { @has_acted(old self, :message(message)) }
  claim if succeeds {
    @has_spent(old self, ways.step_extra_places(:message(message)))
  }

  match edit message.kind {
    :call => @open(:calls(Link { caller: message.sender, callee: message.receiver }), message.at)
    :reply(calls) => {
      calls = @close(:calls(Link { caller: message.receiver, callee: message.sender }), message.at)
    }
    :signal => {}
  }
}

fn Pairing.follow_event(edit self, edit event: Event) {
  claim if succeeds { layout.is_like(:event(event), :event(old event)) }
  claim if succeeds { @has_acted(old self, :event(event)) }
  claim if succeeds { @has_spent(old self, ways.step_extra_places(:event(event))) }

  channel = Channel.activations(event.participant)
  match edit event.kind {
    :activate => @open(channel, event.at)
    :deactivate(activations) => activations = @close(channel, event.at)
    :destroy => @change(channel, stacks.empty, :cleared)
    :create => @follow_create(event.at, event.participant)
  }
}

// Only the way that skips the block goes on, so its changes are never applied.
fn Pairing.follow_exit(edit self, edit block: Block) {
  proved require block.kind is :break | :stop and @can_exit(0)
  spec start = old self
  claim if succeeds {
    layout.is_like_block(block, old block) and @has_followed(start, :block(block))
  }

  claim if succeeds { @has_tracked_step(start, :block(block)) }
  claim if succeeds { @has_spent(start, ways.branch_extra_places(block.branches)) }

  @enter_branch()
  spec entered = self
  @follow_steps(edit block.branches[0].steps)
  spec last = self
  @add_exit(block.kind, block.at)
  proof after_own_exits(self, last, entered, block)
  _ = @leave_branch()
  proof after_exit(self, start, block, last.changes)
}

fn Pairing.add_exit(edit self, kind: BlockKind, at: Location) {
  proved require kind is :break | :stop
  claim identical(self, Pairing {
    ..old self,
    watchers: Watchers { ..old @watchers, breaks: @watchers.breaks, stops: @watchers.stops },
  })

  claim @continues(old self) and @has_left(old self, kind, at)

  if kind == :break {
    @watchers.breaks.add(at, @outer_changes, @changes, proof_only(@graph))
  } else {
    @watchers.stops.add(at, @outer_changes, @changes, proof_only(@graph))
  }
}

fn collect(edit outcomes: Outcomes, changes: Changes, graph: ProofOnly<Graph>) {
  proved require are_all_in(outcomes, graph) and are_in(changes, graph)
  claim are_all_in(outcomes, graph) and has_collected(outcomes, old outcomes, changes)

  for channel, change in changes {
    invariant are_all_in(outcomes, graph)
    invariant every each: Channel {
      ends_on(outcomes, each)
        == with_end(ends_on(old outcomes, each), reached(changes, _rest, each))
    }

    outcomes.get_or_insert(channel, []).push(change)
  }
}

fn Pairing.open(edit self, channel: Channel, at: Location) {
  claim @only_changed(channel, old self) and opens(at, (old self).view(channel), @view(channel))

  @change(channel, @graph.push(@open_on(channel), at), :exactly(1))
}

// Returns the places of whatever was opened last, on each way here.
fn Pairing.close(edit self, channel: Channel, at: Location) -> List<Location> {
  claim if succeeds {
    @only_changed(channel, old self)
      and closes(at, result, (old self).view(channel), @view(channel))
  }

  claim if succeeds { @has_spent(old self, max(result.size - 1, 0)) }

  popped = @graph.pop(@open_on(channel))
  extra = max(popped.items.size - 1, 0)
  if extra > @spare_places { fail ParseError { at, mistake: :too_many_places } }
  @spare_places -= extra
  @change(channel, popped.rest, :exactly(-1))
  if popped.may_be_empty { @warn(at, :nothing_open, channel) }
  popped.items
}

fn Pairing.change(edit self, channel: Channel, open: Stacks, growth: Growth) {
  proved require @graph.owns(open)
  spec from = (old self).view(channel)
  claim @only_changed(channel, old self) and @view(channel).follows(from, growth)
  claim @view(channel).open == @graph.listed(open) and @view(channel).faults == from.faults

  so_far = @changes.get(channel)?.growth else :exactly(0)
  @changes[channel] = @change_to(open, total_growth(so_far, growth))
  @watchers.mark_stale(channel)
}

fn Pairing.change_to(self, open: Stacks, growth: Growth) -> Change {
  Change { open, growth, listed: proof_only(@graph.listed(open)) }
}

// Once a stack has been cleared, none of the older items are left, whatever else happens.
table total_growth(first: Growth, second: Growth) -> Growth {
  :exactly(a) | :exactly(b) => :exactly(a.checked_add(b) else panic("a line adds at most 1"))
  :cleared    | _           => :cleared
  _           | :cleared    => :cleared
  _           | _           => :varies
}

fn Pairing.open_on(self, channel: Channel) -> Stacks {
  claim @graph.owns(result) and @graph.listed(result) == @view(channel).open

  if @changes.get(channel) is some(change) { return change.open }
  for index, changes in reverse @outer_changes {
    invariant open_in(@outer_changes[..index], channel) == @view(channel).open

    if changes.get(channel) is some(change) { return change.open }
  }

  stacks.empty
}

fn Pairing.warn(edit self, at: Location, fault: Fault, channel: Channel) {
  spec from = (old self).view(channel)
  claim @only_changed(channel, old self)
  claim @view(channel) == (View { ..from, faults: from.faults + [fault.finding(at)] })

  @warnings.push(Warning { at, concern: concern_for(fault, channel) })
}

type Fault = nothing_open | left_open | uneven

table concern_for(fault: Fault, channel: Channel) -> Concern {
  :nothing_open | :calls(link)       => :unmatched_reply(link)
  :left_open    | :calls(link)       => :unanswered_call(link)
  :uneven       | :calls(link)       => :uneven_calls(link)
  :nothing_open | :activations(name) => :not_active(name)
  :left_open    | :activations(name) => :left_active(name)
  :uneven       | :activations(name) => :uneven_activations(name)
}
