// Follows the alternatives of an alt or an opt, and joins the ways that get to its end. A loop's
// ways are joined here too.

part of pairing

fn Pairing.follow_choice(edit self, edit block: Block) {
  proved require block.kind is :alt | :opt and @can_exit(0)
  spec start = old self
  spec line = old block.at.line
  claim if succeeds {
    layout.is_like_block(block, old block) and @has_followed(start, :block(block))
  }

  claim if succeeds { @has_tracked_step(start, :block(block)) }
  claim if succeeds { @has_spent(start, ways.branch_extra_places(block.branches)) }

  var outcomes: Outcomes = Map()
  spec var done = List<Branch>()
  for index, edit branch in block.branches {
    invariant are_all_in(outcomes, @graph) and done == block.branches[..index]

    // Each alternative starts from the same point, and adds its own exits and places.
    invariant @continues(start)
      and identical(@changes, start.changes)
      and @has_tracked_branches(start, done, line)
      and @has_spent(start, ways.branch_extra_places(done))

    // The outcomes have the end of every way through the alternatives that are done.
    invariant @is_in_choice(start, done, line, outcomes)

    spec (before, earlier) = (self, outcomes)
    changes = @follow_branch(edit branch.steps)
    collect(edit outcomes, changes, proof_only(@graph))
    proof after_alternative(self, before, start, done, branch, line, earlier, changes, outcomes)
    proof after_branch_exits(self, before, start, done, branch, line)
    spec done = done + [branch]
  }

  spec tried = self
  @join_choice(block, outcomes)
  proof {
    after_alternatives(tried, start, block, outcomes)
    after_block(self, tried, start, block, outcomes)
    after_choice_exits(self, tried, start, block)
  }
}

fn Pairing.join_choice(edit self, block: Block, outcomes: Outcomes) {
  proved require block.kind != :par and are_all_in(outcomes, @graph)
  claim @continues(old self) and @keeps_exits(old self) and @has_spent(old self, 0)
  claim every each: Channel {
    joins(block, ends_on(outcomes, each), (old self).view(each), @view(each))
  }

  for channel, ends in outcomes {
    invariant @has_joined(old self, block, outcomes, _rest)

    @join_alternatives(block, channel, ends)
  }
}

fn Pairing.join_alternatives(edit self, block: Block, channel: Channel, take ends: List<Change>) {
  proved require block.kind != :par and ends.size > 0 and every end in ends { end.is_in(@graph) }
  claim @only_changed(channel, old self)
  claim joins_alternatives(block, old ends, (old self).view(channel), @view(channel))

  if block.may_be_skipped() or ends.size < block.branches.size {
    ends.push(@change_to(@open_on(channel), :exactly(0)))
  }

  open = @graph.union(ends.map(end => end.open))
  prove every stack: Stack {
    @graph.listed(open).has(stack) == any end in ends { end.listed.has(stack) }
  }

  growth = common_growth(ends)
  @change(channel, open, growth)

  // What one branch opened can't be open after another. Otherwise the branches can only differ in
  // how many of the older items they closed, and only if one of them leaves some.
  if @graph.has_items_since(open, block.at.line) or (growth == :varies and open != stacks.empty) {
    @warn(block.at, :uneven, channel)
  }
}

fn common_growth(ends: [Change]) -> Growth {
  first = ends.first() else return :exactly(0)
  if ends.all(end => end.growth == first.growth) { first.growth } else { :varies }
}
