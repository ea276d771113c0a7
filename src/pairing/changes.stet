// Opens and closes things on a channel, and keeps what each branch has changed.

part of pairing

// How much a stack's height changes on the ways through some steps.
type Growth = exactly(Int) | varies | cleared

// What a branch leaves open on a channel, and its growth since the branch began.
data Change { open: Stacks, growth: Growth, listed: ProofOnly<List<Stack>> }

// Has the channels that a branch has used.
type Changes = Map<Channel, Change>

// Has the changes with which some ways end on each channel that they used. Those may be the
// branches of a block, the ways that leave early, or both, as at the end of a loop or of the
// conversation.
type Outcomes = Map<Channel, List<Change>>

fn Pairing.enter_branch(edit self) {
  spec start = old self
  claim identical(self, Pairing {
    ..start,
    changes: @changes,
    outer_changes: start.outer_changes + [start.changes],
  })

  claim @has_entered(start)

  @outer_changes.push(replace(edit @changes, Map()))
}

fn Pairing.leave_branch(edit self) -> Changes {
  spec start = old self
  claim identical(@outer_changes + [@changes], start.outer_changes)
    and identical(result, start.changes)
  claim identical(@graph, start.graph)
    and @channel_warnings == start.channel_warnings
    and @has_spent(start, 0)
  claim @busy_creates == start.busy_creates
  claim @keeps_exits(start)
    and @watchers.breaks.depth == start.watchers.breaks.depth
    and @watchers.stops.depth == start.watchers.stops.depth

  @watchers.mark_all_stale(@changes)
  outer = @outer_changes.pop() else panic("each branch pops what it pushed")
  replace(edit @changes, outer)
}

fn collect(edit outcomes: Outcomes, changes: Changes, graph: ProofOnly<Graph>) {
  proved require are_all_in(outcomes, graph) and are_in(changes, graph)
  claim are_all_in(outcomes, graph) and has_collected(outcomes, old outcomes, changes)

  for channel, change in changes {
    invariant are_all_in(outcomes, graph)
    invariant every each: Channel {
      ends_on(outcomes, each)
        == with_end(ends_on(old outcomes, each), reached(changes, _rest, each))
    }

    outcomes.get_or_insert(channel, []).push(change)
  }
}

fn Pairing.open(edit self, channel: Channel, at: Location) {
  claim @only_changed(channel, old self) and opens(at, (old self).view(channel), @view(channel))

  @change(channel, @graph.push(@open_on(channel), at), :exactly(1))
}

// Returns the places of whatever was opened last, on each way here.
fn Pairing.close(edit self, channel: Channel, at: Location) -> List<Location> {
  claim if succeeds {
    @only_changed(channel, old self)
      and closes(at, result, (old self).view(channel), @view(channel))
  }

  claim if succeeds { @has_spent(old self, max(result.size - 1, 0)) }

  popped = @graph.pop(@open_on(channel))
  extra = max(popped.items.size - 1, 0)
  if extra > @spare_places { fail ParseError { at, mistake: :too_many_places } }
  @spare_places -= extra
  @change(channel, popped.rest, :exactly(-1))
  if popped.may_be_empty { @warn(at, :nothing_open, channel) }
  popped.items
}

fn Pairing.change(edit self, channel: Channel, open: Stacks, growth: Growth) {
  proved require @graph.owns(open)
  spec from = (old self).view(channel)
  claim @only_changed(channel, old self) and @view(channel).follows(from, growth)
  claim @view(channel).open == @graph.listed(open) and @view(channel).faults == from.faults

  so_far = @changes.get(channel)?.growth else :exactly(0)
  @changes[channel] = @change_to(open, total_growth(so_far, growth))
  @watchers.mark_stale(channel)
}

fn Pairing.change_to(self, open: Stacks, growth: Growth) -> Change {
  Change { open, growth, listed: proof_only(@graph.listed(open)) }
}

// Once a stack has been cleared, none of the older items are left, whatever else happens.
table total_growth(first: Growth, second: Growth) -> Growth {
  :exactly(a) | :exactly(b) => :exactly(a.checked_add(b) else panic("a line adds at most 1"))
  :cleared    | _           => :cleared
  _           | :cleared    => :cleared
  _           | _           => :varies
}

fn Pairing.open_on(self, channel: Channel) -> Stacks {
  claim @graph.owns(result) and @graph.listed(result) == @view(channel).open

  if @changes.get(channel) is some(change) { return change.open }
  for index, changes in reverse @outer_changes {
    invariant open_in(@outer_changes[..index], channel) == @view(channel).open

    if changes.get(channel) is some(change) { return change.open }
  }

  stacks.empty
}
