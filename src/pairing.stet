// Pairs each reply with its call, and each deactivation with its activation, on every way through a
// diagram at once. This file walks the steps, and each other subject has a file in pairing/. The
// top of proofs/pairing.stet says how the proof is laid out.

part pairing/changes, pairing/choices, pairing/creates, pairing/ending, pairing/exits
part pairing/loops, pairing/pars, pairing/reports, pairing/watchers
part proofs/creates, proofs/every_channel, proofs/exact_pairing, proofs/exits, proofs/pairing

import ./errors { ParseError }
import ./layout
import ./plain_stack { Stack }
import ./stacks { Graph, Mark, Stacks }
import ./tree { Block, BlockKind, Branch, Event, Location, Message, Step }
import ./warnings { Concern, Link, Warning }
import ./ways { Exit, Finding, Leaving, Way }

// Each channel has a stack of its own, of what's open on it.
pub type Channel = calls(Link) | activations(Text)

type Pairing {
  graph: Graph = Graph.new(),
  // The changes of the branch that's being followed, and of those around it, outermost first. A
  // branch only holds what it changed, so its cost doesn't grow with the number of participants.
  changes: Changes = Map(),
  outer_changes: List<Changes> = [],
  watchers: Watchers = Watchers {},
  // pairing/reports.stet says why these two are kept apart.
  channel_warnings: List<Warning> = [],
  busy_creates: List<BusyCreate> = [],
  // How many more places the replies and deactivations may list, beyond the first of each.
  spare_places: Size,
}
  claim are_in(@changes, @graph) and every changes in @outer_changes { are_in(changes, @graph) }
  claim @watchers.breaks.is_in(@graph) and @watchers.breaks.is_current(@outer_changes, @changes)
  claim @watchers.stops.is_in(@graph) and @watchers.stops.is_current(@outer_changes, @changes)
  claim @watchers.parties.is_current(@outer_changes, @changes)
  claim every create in @busy_creates { create.has_cause() }
  // The proof only looks for these two concerns in the culprits and the busy creates. One that was
  // in this list would reach the result with nothing to show that it's true.
  claim every warning in @channel_warnings {
    warning.concern is not :open_at_exit | :open_at_create(_)
  }

// Fills in what each reply and deactivation closes, and returns the warnings, not yet sorted by
// line. It goes down the page, and fails as soon as more than `spare_places` extra places are
// listed.
pub fn pair_steps(edit steps: List<Step>, spare_places: Size) -> List<Warning> {
  claim if succeeds {
    layout.are_alike(steps, old steps) and ways.extra_places(steps) <= spare_places
  }

  claim if succeeds and layout.go_down(layout.lines(steps)) {
    every channel: Channel { ways.is_reported_rightly(steps, result, channel) }
  }

  claim if succeeds and layout.go_down(layout.lines(steps)) {
    ways.are_exits_reported_rightly(steps, result)
      and ways.are_creates_reported_rightly(steps, result)
  }

  var pairing = Pairing { spare_places }
  spec start = pairing
  changes = pairing.follow_branch(edit steps)
  spec followed = pairing
  pairing.end_conversation(changes)
  spec finished = pairing
  found = pairing.all_warnings()
  proof if layout.go_down(layout.lines(steps)) {
    after_diagram(finished, followed, start, steps, changes, found)
  }

  found
}

// Returns the branch's changes without applying them.
fn Pairing.follow_branch(edit self, edit steps: List<Step>) -> Changes {
  proved require @can_exit(1)
  claim terminates
  claim if succeeds { layout.are_alike(steps, old steps) }
  claim if succeeds {
    @continues(old self) and identical(@changes, old @changes) and are_in(result, @graph)
  }

  claim if succeeds {
    @has_tried(old self, steps, result) and @has_tracked(old self, steps)
  }

  claim if succeeds { @has_spent(old self, ways.extra_places(steps)) }

  @enter_branch()
  @follow_steps(edit steps)
  @leave_branch()
}

fn Pairing.follow_steps(edit self, edit steps: List<Step>) {
  spec start = old self
  proved require @can_exit(0)
  claim if succeeds { layout.are_alike(steps, old steps) and @continues(start) }
  claim if succeeds { @has_run(start, steps) and @has_tracked(start, steps) }
  claim if succeeds { @has_spent(start, ways.extra_places(steps)) }

  spec var done = List<Step>()
  for index, edit step in steps {
    invariant @continues(start)
      and done == steps[..index]
      and @has_spent(start, ways.extra_places(done))
    invariant every each: Channel { agrees(done, each, start.view(each), @view(each)) }

    // The exits have gained just the ways that leave those steps early.
    invariant @has_tracked(start, done)

    spec before = self
    @follow_step(edit step)
    proof after_step_exits(self, before, start, done, step)
    spec done = done + [step]
  }

  prove done == steps
}

fn Pairing.follow_step(edit self, edit step: Step) {
  proved require @can_exit(0)
  claim if succeeds {
    layout.is_like(step, old step) and @has_followed(old self, step)
  }

  claim if succeeds { @has_tracked_step(old self, step) }
  claim if succeeds { @has_spent(old self, ways.step_extra_places(step)) }

  match edit step {
    :message(message) => @follow_message(edit message)
    :block(block) => match block.kind {
      // allow(deep-input): the builder refuses blocks that are nested deeper than max_nesting.
      :alt | :opt => @follow_choice(edit block)
      :loop => @follow_loop(edit block)
      :par => @follow_parts(edit block)
      :break | :stop => @follow_exit(edit block)
    }
    :event(event) => @follow_event(edit event)
    :note(_) | :autonumber(_) => {}
  }

  proof if step is not :block(_) {
    after_simple_step(self, old self, step)
    after_no_exits(self, old self, step)
  }
}

fn Pairing.follow_message(edit self, edit message: Message) {
  claim if succeeds { layout.is_like(:message(message), :message(old message)) }
  claim if succeeds { @has_acted(old self, :message(message)) }
  claim if succeeds {
    @has_spent(old self, ways.step_extra_places(:message(message)))
  }

  match edit message.kind {
    :call => @open(:calls(Link { caller: message.sender, callee: message.receiver }), message.at)
    :reply(calls) => {
      calls = @close(:calls(Link { caller: message.receiver, callee: message.sender }), message.at)
    }
    :signal => {}
  }
}

fn Pairing.follow_event(edit self, edit event: Event) {
  claim if succeeds { layout.is_like(:event(event), :event(old event)) }
  claim if succeeds { @has_acted(old self, :event(event)) }
  claim if succeeds { @has_spent(old self, ways.step_extra_places(:event(event))) }

  channel = Channel.activations(event.participant)
  match edit event.kind {
    :activate => @open(channel, event.at)
    :deactivate(activations) => activations = @close(channel, event.at)
    :destroy => @change(channel, stacks.empty, :cleared)
    :create => @follow_create(event.at, event.participant)
  }
}
