// Follows the parts of a par in written order, and frees the copies that joining them leaves
// behind.

part of pairing

// Every part runs. So a part can answer what's still open from before the block, but what it leaves
// open itself is kept from the other parts until the block ends.
fn Pairing.follow_parts(edit self, edit block: Block) {
  proved require block.kind == :par
  spec start = old self
  claim if succeeds {
    layout.is_like_block(block, old block) and @has_followed(start, :block(block))
  }

  claim if succeeds { @has_tracked_step(start, :block(block)) }
  claim if succeeds { @has_spent(start, ways.branch_extra_places(block.branches)) }

  line = block.at.line
  var outcomes: Outcomes = Map()
  spec var done = List<Branch>()
  proof before_par(self, line, outcomes)
  for index, edit part in block.branches {
    invariant @continues(start) and are_all_in(outcomes, @graph) and done == block.branches[..index]
    invariant @has_spent(start, ways.branch_extra_places(done))

    // The outcomes have what those parts opened, and only the older items are still in view.
    invariant @is_in_par(start, done, line, outcomes)

    spec (before, earlier) = (self, outcomes)
    changes = @follow_part(edit part.steps)
    spec after = self
    collect(edit outcomes, changes, proof_only(@graph))
    @keep_older(changes, line)
    proof after_part(self, after, before, start, done, part, line, earlier, changes, outcomes)
    spec done = done + [part]
  }

  spec tried = self
  for channel, ends in outcomes {
    invariant @has_joined(tried, block, outcomes, _rest)

    @join_parts(channel, ends, line)
  }

  proof after_block(self, tried, start, block, outcomes)
  proof after_no_exits(self, start, :block(block))
}

// Each par that's nested in the part may copy all the sets inside it. Those grow with the places
// that are listed, so the old copies have to be freed, or they'd take 100 times what the limit
// allows.
fn Pairing.follow_part(edit self, edit steps: List<Step>) -> Changes {
  spec start = old self
  claim if succeeds { layout.are_alike(steps, old steps) }
  claim if succeeds {
    @continues(start) and identical(@changes, start.changes) and are_in(result, @graph)
  }

  claim if succeeds { @has_tried(start, steps, result) and @keeps_exits(start) }
  claim if succeeds { @has_spent(start, ways.extra_places(steps)) }

  // No way leaves a part early. With these set aside, only its changes can need its nodes.
  (breaks, stops) =
    (replace(edit @watchers.breaks, Exits {}), replace(edit @watchers.stops, Exits {}))
  mark = @graph.mark()
  changes = @follow_branch(edit steps)
  @watchers.breaks = breaks
  @watchers.stops = stops
  if not @graph.is_worth_compacting(mark) { return changes }
  compacted(edit @graph, mark, proof_only(start.graph), changes)
}

fn compacted(edit graph: Graph, mark: Mark, marked: ProofOnly<Graph>, changes: Changes) -> Changes {
  proved require mark == marked.mark() and graph.extends(marked) and are_in(changes, graph)
  claim graph.extends(marked) and are_in(result, graph)
  claim every each: Channel { are_equivalent(result.get(each), changes.get(each)) }

  sets = graph.compact(mark, marked, changes.values().map(change => change.open))
  var kept: Changes = Map()
  for index, open in sets {
    invariant every i in 0..index {
      are_equivalent(kept.get(changes.key_at(i)), changes.value_at(i))
    }

    invariant every channel, _ in kept { changes.has(channel) }

    kept[changes.key_at(index)] = Change {
      open,
      growth: changes.value_at(index).growth,
      listed: proof_only(graph.listed(open)),
    }
  }

  kept
}

// Applies a part's changes, but leaves out the items from `line` or later.
fn Pairing.keep_older(edit self, changes: Changes, line: Int) {
  proved require are_in(changes, @graph)
  claim @continues(old self) and @keeps_exits(old self)
  claim every each: Channel {
    sets_aside(changes.get(each), line, (old self).view(each), @view(each))
  }

  for channel, change in changes {
    invariant @continues(old self) and @keeps_exits(old self)
    invariant every each: Channel {
      sets_aside(reached(changes, _rest, each), line, (old self).view(each), @view(each))
    }

    @change(channel, @graph.below(change.open, line), change.growth)
  }
}

fn Pairing.join_parts(edit self, channel: Channel, ends: [Change], line: Int) {
  proved require ends.size > 0 and every end in ends { end.is_in(@graph) }
  spec older = (old self).view(channel).open
  claim @only_changed(channel, old self)
  claim joins_parts(ends, line, (old self).view(channel), @view(channel))

  // Restacking forgets which of a part's calls go with which older ones, so it's avoided if it can
  // be.
  if ends is [only] { return @change(channel, only.open, :exactly(0)) }

  var open = @open_on(channel)
  for index, end in ends {
    invariant @graph.extends(old @graph) and @graph.owns(open)
    invariant is_piled(@graph.listed(open), piles(ends[..index], line), older)

    spec before = @graph.listed(open)
    open = @graph.restack(end.open, line, open)
    proof next_pile(@graph.listed(open), before, ends[..index], end, line, older)
  }

  @change(channel, open, :exactly(0))
}
