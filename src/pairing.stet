// Pairs each reply with its call, and each deactivation with its activation, on every way through a
// diagram at once.
import ./layout
import ./stacks { Graph, Stacks }
import ./tree { Block, Event, Location, Message, Step }
import ./warnings { Concern, Link, Warning }

// Each channel has a stack of its own, of what's open on it.
pub type Channel = calls(Link) | activations(Text)

// How much a stack's height changes on the ways through some steps.
type Growth = exactly(Int) | varies | cleared

// What a branch leaves open on a channel, and its growth since the branch began.
data Change { open: Stacks, growth: Growth }

// Has the channels that a branch has used.
type Changes = Map<Channel, Change>

type Pairing {
  graph: Graph = Graph.new(),
  // The changes of the branch that's being followed, and of those around it, outermost first. A
  // branch only holds what it changed, so its cost doesn't grow with the number of participants.
  changes: Changes = Map(),
  outer_changes: List<Changes> = [],
  warnings: List<Warning> = [],
}
  claim are_in(@changes, @graph) and every changes in @outer_changes { are_in(changes, @graph) }

// Fills in what each reply and deactivation closes, and returns warnings in no particular order.
pub fn pair_steps(edit steps: List<Step>) -> List<Warning> {
  claim layout.are_alike(steps, old steps)

  var pairing = Pairing {}
  for channel, change in pairing.follow_branch(edit steps) {
    for at in pairing.graph.items(change.open) { pairing.warn(at, :left_open, channel) }
  }

  pairing.warnings
}

// Returns the branch's changes without applying them.
fn Pairing.follow_branch(edit self, edit steps: List<Step>) -> Changes {
  claim terminates
  claim layout.are_alike(steps, old steps)
  claim @continues(old self) and identical(@changes, old @changes) and are_in(result, @graph)

  @outer_changes.push(replace(edit @changes, Map()))
  spec entered = self
  for edit step in steps {
    invariant @continues(entered)

    match edit step {
      :message(message) => @follow_message(edit message)
      :block(block) => if block.kind == :par {
        // allow(deep-input): the builder refuses blocks that are nested deeper than max_nesting.
        @follow_parts(edit block)
      } else {
        @follow_choice(edit block)
      }
      :event(event) => @follow_event(edit event)
      :note(_) => {}
    }
  }

  outer = @outer_changes.pop() else panic("each branch pops what it pushed")
  replace(edit @changes, outer)
}

fn Pairing.follow_message(edit self, edit message: Message) {
  match edit message.kind {
    :call => @open(:calls(Link { caller: message.sender, callee: message.receiver }), message.at)
    :reply(calls) => {
      calls = @close(:calls(Link { caller: message.receiver, callee: message.sender }), message.at)
    }
    :signal => {}
  }
}

fn Pairing.follow_event(edit self, edit event: Event) {
  channel = Channel.activations(event.participant)
  match edit event.kind {
    :activate => @open(channel, event.at)
    :deactivate(activations) => activations = @close(channel, event.at)
    :destroy => @change(channel, stacks.empty, :cleared)
    :create => {}
  }
}

// A loop is followed as if it were an opt. If one round leaves things as it found them then so does
// any number of rounds, and otherwise the loop is reported.
fn Pairing.follow_choice(edit self, edit block: Block) {
  claim layout.is_like_block(block, old block)
  claim @continues(old self)

  var outcomes = Map<Channel, List<Change>>()
  for edit branch in block.branches {
    invariant @continues(old self)
    invariant every _, ends in outcomes {
      every end in ends { @graph.owns(end.open) }
    }

    for channel, change in @follow_branch(edit branch.steps) {
      outcomes.get_or_insert(channel, []).push(change)
    }
  }

  for channel, edit ends in outcomes {
    if block.may_be_skipped() or ends.size < block.branches.size {
      ends.push(Change { open: @open_on(channel), growth: :exactly(0) })
    }

    open = @graph.union(ends.map(end => end.open))
    growth = common_growth(ends)
    @change(channel, open, growth)

    // What one branch opened can't be open after another. Otherwise the branches can only differ in
    // how many of the older items they closed, and only if one of them leaves some.
    if @graph.has_items_since(open, block.at.line) or (growth == :varies and open != stacks.empty) {
      @warn(block.at, :uneven, channel)
    }
  }
}

fn common_growth(ends: [Change]) -> Growth {
  first = ends.first() else return :exactly(0)
  if ends.all(end => end.growth == first.growth) { first.growth } else { :varies }
}

// Every part runs. So a part can answer what's still open from before the block, but what it leaves
// open itself is kept from the other parts until the block ends.
fn Pairing.follow_parts(edit self, edit block: Block) {
  claim layout.is_like_block(block, old block)
  claim @continues(old self)

  line = block.at.line
  var outcomes = Map<Channel, List<Stacks>>()
  for edit part in block.branches {
    invariant @continues(old self)
    invariant every _, ends in outcomes {
      every end in ends { @graph.owns(end) }
    }

    for channel, change in @follow_branch(edit part.steps) {
      outcomes.get_or_insert(channel, []).push(change.open)
      @change(channel, @graph.below(change.open, line), change.growth)
    }
  }

  for channel, ends in outcomes {
    // Restacking forgets which of a part's calls go with which older ones, so it's avoided if it
    // can be.
    if ends is [open] {
      @change(channel, open, :exactly(0))
      continue
    }

    for open in ends {
      @change(channel, @graph.restack(open, line, @open_on(channel)), :exactly(0))
    }
  }
}

fn Pairing.open(edit self, channel: Channel, at: Location) {
  @change(channel, @graph.push(@open_on(channel), at), :exactly(1))
}

// Returns the places of whatever was opened last, on each way here.
fn Pairing.close(edit self, channel: Channel, at: Location) -> List<Location> {
  popped = @graph.pop(@open_on(channel))
  @change(channel, popped.rest, :exactly(-1))
  if popped.may_be_empty { @warn(at, :nothing_open, channel) }
  popped.items
}

fn Pairing.change(edit self, channel: Channel, open: Stacks, growth: Growth) {
  proved require @graph.owns(open)

  so_far = @changes.get(channel)?.growth else :exactly(0)
  @changes[channel] = Change { open, growth: total_growth(so_far, growth) }
}

// Once a stack has been cleared, none of the older items are left, whatever else happens.
table total_growth(first: Growth, second: Growth) -> Growth {
  :exactly(a) | :exactly(b) => :exactly(a.checked_add(b) else panic("a line adds at most 1"))
  :cleared    | _           => :cleared
  _           | :cleared    => :cleared
  _           | _           => :varies
}

fn Pairing.open_on(self, channel: Channel) -> Stacks {
  claim @graph.owns(result)

  if @changes.get(channel) is some(change) { return change.open }
  for changes in reverse @outer_changes {
    if changes.get(channel) is some(change) { return change.open }
  }

  stacks.empty
}

fn Pairing.warn(edit self, at: Location, fault: Fault, channel: Channel) {
  @warnings.push(Warning { at, concern: concern_for(fault, channel) })
}

type Fault = nothing_open | left_open | uneven

table concern_for(fault: Fault, channel: Channel) -> Concern {
  :nothing_open | :calls(link)       => :unmatched_reply(link)
  :left_open    | :calls(link)       => :unanswered_call(link)
  :uneven       | :calls(link)       => :uneven_calls(link)
  :nothing_open | :activations(name) => :not_active(name)
  :left_open    | :activations(name) => :left_active(name)
  :uneven       | :activations(name) => :uneven_activations(name)
}

spec fn are_in(changes: Changes, graph: Graph) -> Bool {
  every _, change in changes { graph.owns(change.open) }
}

// Whether this is a later state of the same branch.
spec fn Pairing.continues(self, earlier: Pairing) -> Bool {
  @graph.extends(earlier.graph) and identical(@outer_changes, earlier.outer_changes)
}
