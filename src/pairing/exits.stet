// Follows a break or a stop, and keeps what's open on the ways that leave by it, until the pairing
// gets to where they go on or end.

part of pairing

// The ways that have left by one kind of block, since a round of a loop or the conversation began.
type Exits {
  // How many of the pairing's branches were already being followed then.
  depth: Size = 0,
  // What those ways changed since then. A channel that none of them used isn't listed.
  ends: Outcomes = Map(),
  stale: Stale = Stale {},
  // The channels that had been used, and may have had something open, at the last exit.
  busy: Set<Channel> = Set(),
  culprits: List<Culprit> = [],
}

// A block at whose end some channels were busy.
data Culprit { at: Location, busy: ProofOnly<List<Channel>> }

// Only the way that skips the block goes on, so its changes are never applied.
fn Pairing.follow_exit(edit self, edit block: Block) {
  proved require block.kind is :break | :stop and @can_exit(0)
  spec start = old self
  claim if succeeds {
    layout.is_like_block(block, old block) and @has_followed(start, :block(block))
  }

  claim if succeeds { @has_tracked_step(start, :block(block)) }
  claim if succeeds { @has_spent(start, ways.branch_extra_places(block.branches)) }

  @enter_branch()
  spec entered = self
  @follow_steps(edit block.branches[0].steps)
  spec last = self
  @add_exit(block.kind, block.at)
  proof after_own_exits(self, last, entered, block)
  _ = @leave_branch()
  proof after_exit(self, start, block, last.changes)
}

fn Pairing.add_exit(edit self, kind: BlockKind, at: Location) {
  proved require kind is :break | :stop
  claim identical(self, Pairing {
    ..old self,
    watchers: Watchers { ..old @watchers, breaks: @watchers.breaks, stops: @watchers.stops },
  })

  claim @continues(old self) and @has_left(old self, kind, at)

  if kind == :break {
    @watchers.breaks.add(at, @outer_changes, @changes, proof_only(@graph))
  } else {
    @watchers.stops.add(at, @outer_changes, @changes, proof_only(@graph))
  }
}

// Returns what's open on the ways that end the conversation early, once every step is followed.
fn Pairing.early_ends(self) -> Outcomes {
  claim are_all_in(result, @graph)
  claim every each: Channel { ends_on(result, each) == @early_ends_on(each) }

  var outcomes = @watchers.stops.ends
  for channel, ends in @watchers.breaks.ends {
    invariant are_all_in(outcomes, @graph)
    invariant every each: Channel {
      ends_on(outcomes, each)
        == ends_on(@watchers.stops.ends, each)
          + if _rest.has(each) { [] } else { ends_on(@watchers.breaks.ends, each) }
    }

    outcomes.get_or_insert(channel, []).extend(ends)
  }

  outcomes
}

fn Pairing.exit_warnings(self) -> List<Warning> {
  claim every warning: Warning {
    result.has(warning) == (warning.concern == :open_at_exit and @blames(warning.at))
  }

  (@watchers.breaks.culprits + @watchers.stops.culprits).map(culprit => Warning {
    at: culprit.at,
    concern: :open_at_exit,
  })
}

// Adds the ways that leave by the block at `at`, given the pairing's changes at its end.
fn Exits.add(edit self, at: Location, outer: [Changes], inner: Changes, graph: ProofOnly<Graph>) {
  spec start = old self
  proved require are_in(inner, graph) and every changes in outer { are_in(changes, graph) }
  proved require @is_in(graph) and @is_current(outer, inner)
  claim @depth == start.depth and @is_in(graph) and @is_current(outer, inner)
  claim every each: Channel {
    records(at, point(start.depth, outer, inner, each), start.trail(each), @trail(each))
  }

  stale = @stale.drain(@depth, outer, inner)
  prove every each: Channel { stale.has(each) or start.is_current_on(each, outer, inner) }
  for channel in stale {
    invariant @depth == start.depth and @culprits == start.culprits and @stale.channels is not none
    invariant are_all_in(@ends, graph)
    invariant every each: Channel {
      if stale.has(each) and not _rest.has(each) {
        @has_updated(each, start, outer, inner)
      } else {
        @is_same_on(each, start)
      }
    }

    change = change_since(@depth, outer, inner, channel, graph)
    @update(channel, change, graph)
    proof updated(
      ends_on(start.ends, channel),
      change,
      @busy.has(channel),
      point(start.depth, outer, inner, channel),
    )
  }

  prove every each: Channel { @has_updated(each, start, outer, inner) }
  if not @busy.is_empty() {
    @culprits.push(Culprit { at, busy: proof_only(@busy.keys()) })
  }

  prove every each: Channel, place: Location {
    blamed_for(@culprits, each).has(place)
      == (blamed_for(start.culprits, each).has(place) or (place == at and @busy.has(each)))
  }
}

fn Exits.update(edit self, channel: Channel, change: Change?, graph: ProofOnly<Graph>) {
  spec start = old self
  proved require are_all_in(@ends, graph) and if change is some(end) { end.is_in(graph) }
  claim @depth == start.depth and @culprits == start.culprits and identical(@stale, start.stale)
  claim are_all_in(@ends, graph)
  claim ends_on(@ends, channel) == with_end(ends_on(start.ends, channel), change)
  claim @busy.has(channel) == (change is some(end) and has_items(end.listed))
  claim every other: Channel { other == channel or @is_same_on(other, start) }

  if change is some(end) { @ends.get_or_insert(channel, []).push(end) }
  if change is some(end) and end.open != stacks.empty {
    @busy.add(channel)
  } else {
    @busy.swap_remove(channel)
  }
}

// Returns what the branches from `depth` inward have done to the channel between them.
fn change_since(
  depth: Size,
  outer: [Changes],
  inner: Changes,
  channel: Channel,
  graph: ProofOnly<Graph>,
) -> Change? {
  proved require are_in(inner, graph) and every changes in outer { are_in(changes, graph) }
  claim sums_up(result, point(depth, outer, inner, channel))
  claim if result is some(change) { change.is_in(graph) }

  if outer.size < depth { return none }
  var total: Change? = none
  for index in depth..outer.size {
    invariant sums_up(total, Point {
      open: open_in(outer[..index], channel),
      drift: drift_in(outer[..index], depth, channel),
    })

    invariant if total is some(change) { change.is_in(graph) }

    total = in_turn(total, outer[index].get(channel))
  }

  in_turn(total, inner.get(channel))
}

fn in_turn(first: Change?, second: Change?) -> Change? {
  some(earlier) = first else return second
  some(later) = second else return first
  Change { ..later, growth: total_growth(earlier.growth, later.growth) }
}
