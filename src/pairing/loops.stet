// Follows a loop for one round or none.

part of pairing

// A loop is followed as if it were an opt, with more ways to its end. If one round leaves things as
// it found them then so does any number of rounds, and otherwise the loop is reported.
fn Pairing.follow_loop(edit self, edit block: Block) {
  proved require block.kind == :loop and @can_exit(0)
  spec start = old self
  claim if succeeds {
    layout.is_like_block(block, old block) and @has_followed(start, :block(block))
  }

  claim if succeeds { @has_tracked_step(start, :block(block)) }
  claim if succeeds { @has_spent(start, ways.branch_extra_places(block.branches)) }

  (changes, breaks) = @follow_round(edit block.branches[0].steps)
  spec broken = breaks
  var outcomes = breaks.ends
  collect(edit outcomes, changes, proof_only(@graph))
  spec tried = self
  @join_choice(block, outcomes)
  proof {
    after_round(tried, start, block, changes, broken, outcomes)
    after_block(self, tried, start, block, outcomes)
    after_loop_exits(self, start, block)
  }
}

// Returns the changes of the ways that get to the round's end, and the ways that break.
fn Pairing.follow_round(edit self, edit steps: List<Step>) -> (Changes, Exits) {
  proved require @can_exit(0)
  spec start = old self
  claim if succeeds { layout.are_alike(steps, old steps) }
  claim if succeeds {
    @continues(start)
      and identical(@changes, start.changes)
      and are_in(result.0, @graph)
      and result.1.is_in(@graph)
  }

  claim if succeeds {
    @has_tried(start, steps, result.0) and has_broken(steps, start, result.1)
  }

  claim if succeeds { @has_only_stopped(start, steps) }
  claim if succeeds { @has_spent(start, ways.extra_places(steps)) }

  outer_breaks = replace(edit @watchers.breaks, Exits { depth: @outer_changes.size + 1 })
  spec entered = self
  prove every each: Channel {
    @point(:by_break, each) == (Point { open: start.view(each).open, drift: Drift {} })
      and @trail(:by_break, each) == (Trail {})
      and @point(:by_stop, each) == start.point(:by_stop, each)
      and @trail(:by_stop, each) == start.trail(:by_stop, each)
  }

  changes = @follow_branch(edit steps)
  (changes, replace(edit @watchers.breaks, outer_breaks))
}
