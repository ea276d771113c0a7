// Warns of what's still open when the conversation ends.

part of pairing

// `changes` are those of the ways that get to the bottom of the text. They're joined with the ways
// that ended early, so that a call is only warned of once.
fn Pairing.end_conversation(edit self, changes: Changes) {
  proved require are_in(changes, @graph)
  spec start = old self
  claim @has_finished(start, changes)

  var outcomes = @early_ends()
  collect(edit outcomes, changes, proof_only(@graph))
  prove every each: Channel { ends_on(outcomes, each) == start.last_ends(changes, each) }
  for channel, ends in outcomes {
    invariant @continues(start) and @keeps_exits(start)
    invariant every each: Channel {
      if _rest.has(each) {
        @view(each).faults == start.view(each).faults
      } else {
        finishes(ends_on(outcomes, each), start.view(each).faults, @view(each).faults)
      }
    }

    @warn_of_left_open(channel, ends)
  }
}

fn Pairing.warn_of_left_open(edit self, channel: Channel, ends: [Change]) {
  proved require ends.size > 0 and every end in ends { end.is_in(@graph) }
  spec before = (old self).view(channel).faults
  claim @only_changed(channel, old self) and finishes(ends, before, @view(channel).faults)

  open = @graph.union(ends.map(end => end.open))
  prove every stack: Stack {
    @graph.listed(open).has(stack) == any end in ends { end.listed.has(stack) }
  }

  items = @graph.items(open)
  prove every at: Location { items.has(at) == hold(stacks_in(ends), at) }
  for index, at in items {
    invariant @only_changed(channel, old self)
      and warns_of(items[..index], before, @view(channel).faults)

    @warn(at, :left_open, channel)
  }
}
