// Pairs each reply with its call, and each deactivation with its activation, on every way through a
// diagram at once.
import ./stacks { Graph, Mark, Stacks }
import ./tree { Block, Event, Location, Message, Step }
import ./warnings { Concern, Link, Warning }

// Each channel has a stack of its own, of what's open on it.
type Channel = calls(Link) | activations(Text)

// What's open on each channel that a branch has used.
type Changes = Map<Channel, Stacks>

type Pairing {
  graph: Graph = Graph.new(),
  // The changes of the branch that's being followed, and of those around it, outermost first. A
  // branch only holds what it changed, so its cost doesn't grow with the number of participants.
  changes: Changes = Map(),
  outer_changes: List<Changes> = [],
  warnings: List<Warning> = [],
}

// Fills in what each reply and deactivation closes, and returns warnings in no particular order.
pub fn pair_steps(edit steps: List<Step>) -> List<Warning> {
  var pairing = Pairing {}
  for channel, open in pairing.follow_branch(edit steps) {
    for at in pairing.graph.items(open) { pairing.warn(at, :left_open, channel) }
  }

  pairing.warnings
}

// Returns the branch's changes without applying them.
fn Pairing.follow_branch(edit self, edit steps: List<Step>) -> Changes {
  @outer_changes.push(replace(edit @changes, Map()))
  for edit step in steps {
    match edit step {
      :message(message) => @follow_message(edit message)
      :block(block) => if block.kind == :par {
        @follow_parts(edit block)
      } else {
        @follow_choice(edit block)
      }
      :event(event) => @follow_event(edit event)
      :note(_) => {}
    }
  }

  outer = @outer_changes.pop() else panic("each branch pops what it pushed")
  replace(edit @changes, outer)
}

fn Pairing.follow_message(edit self, edit message: Message) {
  match edit message.kind {
    :call => @open(:calls(Link { caller: message.sender, callee: message.receiver }), message.at)
    :reply(calls) => {
      calls = @close(:calls(Link { caller: message.receiver, callee: message.sender }), message.at)
    }
    :signal => {}
  }
}

fn Pairing.follow_event(edit self, edit event: Event) {
  channel = Channel.activations(event.participant)
  match edit event.kind {
    :activate => @open(channel, event.at)
    :deactivate(activations) => activations = @close(channel, event.at)
    :destroy => @changes[channel] = stacks.empty
    :create => {}
  }
}

// A loop is followed as if it were an opt. If one round leaves things as it found them then so does
// any number of rounds, and otherwise the loop is reported.
fn Pairing.follow_choice(edit self, edit block: Block) {
  mark = @graph.mark()
  var outcomes = Map<Channel, List<Stacks>>()
  for edit branch in block.branches {
    for channel, open in @follow_branch(edit branch.steps) {
      outcomes.get_or_insert(channel, []).push(open)
    }
  }

  for channel, edit ends in outcomes {
    if block.may_be_skipped() or ends.size < block.branches.size { ends.push(@open_on(channel)) }

    // What one branch opened can't be open after another, and that's the cheaper test.
    is_uneven = ends.any(end => @graph.has_items_since(end, mark))
      or ends.any(end => not @graph.are_same(end, ends[0]))

    if is_uneven { @warn(block.at, :uneven, channel) }
    @changes[channel] = @graph.union(ends)
  }
}

// Every part runs. So a part can answer what's still open from before the block, but what it leaves
// open itself is kept from the other parts until the block ends.
fn Pairing.follow_parts(edit self, edit block: Block) {
  var outcomes = Map<Channel, List<(Stacks, Mark)>>()
  for edit part in block.branches {
    mark = @graph.mark()
    for channel, open in @follow_branch(edit part.steps) {
      outcomes.get_or_insert(channel, []).push((open, mark))
      @changes[channel] = @graph.below(open, mark)
    }
  }

  for channel, ends in outcomes {
    // Restacking forgets which of a part's calls go with which older ones, so it's avoided if it
    // can be.
    if ends is [(open, _)] {
      @changes[channel] = open
      continue
    }

    for (open, mark) in ends {
      @changes[channel] = @graph.restack(open, mark, @open_on(channel))
    }
  }
}

fn Pairing.open(edit self, channel: Channel, at: Location) {
  @changes[channel] = @graph.push(@open_on(channel), at)
}

// Returns the places of whatever was opened last, on each way here.
fn Pairing.close(edit self, channel: Channel, at: Location) -> List<Location> {
  popped = @graph.pop(@open_on(channel))
  @changes[channel] = popped.rest
  if popped.may_be_empty { @warn(at, :nothing_open, channel) }
  popped.items
}

fn Pairing.open_on(self, channel: Channel) -> Stacks {
  if @changes.get(channel) is some(open) { return open }
  for changes in reverse @outer_changes {
    if changes.get(channel) is some(open) { return open }
  }

  stacks.empty
}

fn Pairing.warn(edit self, at: Location, fault: Fault, channel: Channel) {
  @warnings.push(Warning { at, concern: concern_for(fault, channel) })
}

type Fault = nothing_open | left_open | uneven

table concern_for(fault: Fault, channel: Channel) -> Concern {
  :nothing_open | :calls(link)       => :unmatched_reply(link)
  :left_open    | :calls(link)       => :unanswered_call(link)
  :uneven       | :calls(link)       => :uneven_calls(link)
  :nothing_open | :activations(name) => :not_active(name)
  :left_open    | :activations(name) => :left_active(name)
  :uneven       | :activations(name) => :uneven_activations(name)
}
