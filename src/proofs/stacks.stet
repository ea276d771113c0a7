part of stacks

// Whether a node stands for `sets[index]`, given what the nodes before it stand for.
spec fn stands_for(node: Node, index: Int, sets: [List<Stack>]) -> Bool {
  0 <= index < sets.size and sets[index].size > 0 and match node {
    :bottom => index == 0 and is_only_empty(sets[index])
    :item(item, below) => below.index < index and is_pushed(sets[index], sets[below.index], item)
    :fork(fork) => fork.older.index < index
      and 0 < fork.newer.index < index
      and fork.span.first < fork.span.last
      and (every stack: Stack {
        sets[index].has(stack)
          == (sets[fork.older.index].has(stack) or sets[fork.newer.index].has(stack))
      })
      and (every stack in sets[index] { not stack.has_top_since(fork.last_line + 1) })
      and any stack in sets[index] { stack.has_top_since(fork.last_line) }
  }
}

spec fn Graph.has_child(self, parent: Stacks, child: Stacks) -> Bool {
  @owns(parent) and match @nodes[parent.index] {
    :bottom => false
    :item(_, below) => child == below
    :fork(fork) => child == fork.older or child == fork.newer
  }
}

spec fn Graph.item_of(self, stacks: Stacks) -> Location? {
  if @owns(stacks) and @nodes[stacks.index] is :item(item, _) { item } else { none }
}

spec fn Graph.under(self, stacks: Stacks) -> Stacks {
  if @owns(stacks) and @nodes[stacks.index] is :item(_, below) { below } else { empty }
}

spec fn Graph.are_tops(self, tops: [Stacks], set: [Stack]) -> Bool {
  tops.size > 0
    and @is_union(set, tops)
    and every top in tops { @owns(top) and @nodes[top.index] is not :fork(_) }
}

spec fn Graph.tops_of(self, stacks: Stacks) -> [Stacks] {
  decreases stacks.index

  if @owns(stacks) and @nodes[stacks.index] is :fork(fork) {
    @tops_of(fork.older) + @tops_of(fork.newer)
  } else {
    [stacks]
  }
}

proof fn all_tops(graph: Graph, stacks: Stacks) {
  require graph.owns(stacks)
  decreases stacks.index
  claim graph.are_tops(graph.tops_of(stacks), graph.listed(stacks))

  if graph.nodes[stacks.index] is :fork(fork) {
    all_tops(graph, fork.older)
    all_tops(graph, fork.newer)
  }
}

// This falls at each level of a union.
spec fn weight(sets: [Stacks]) -> Int { sets.sum(set => set.index + 1) }

proof fn deduped_sets(sets: [Stacks]) {
  claim every set: Stacks { sets.deduped().has(set) == sets.has(set) }
  claim weight(sets.deduped()) <= weight(sets)
  claim sets.deduped().size < 2 or sets.deduped()[0] != sets.deduped()[1]

  if sets.size > 0 { deduped_sets(sets[..sets.size - 1]) }
}

// The two sides have the stacks of `sets` between them. Each side that has tops gets a set, and
// that leaves the other with less than the whole weight.
spec fn Graph.is_split(
  self,
  sets: [Stacks],
  middle: Int,
  older: [Stacks],
  newer: [Stacks],
) -> Bool {
  (every set in older { @owns(set) })
    and (every set in newer { @owns(set) and set != empty })
    and (every stack: Stack {
      (any set in sets { @listed(set).has(stack) })
        == ((any set in older { @listed(set).has(stack) })
          or any set in newer { @listed(set).has(stack) })
    })
    and (every set in sets {
      @owns(set)
        and (@span(set).first >= middle or older.size > 0)
        and (@span(set).last < middle or newer.size > 0)
    })
    and weight(older) + newer.size <= weight(sets)
    and weight(newer) + older.size <= weight(sets)
}

proof fn not_only_empty(graph: Graph, sets: [Stacks], union: [Stack]) {
  require sets.size > 0, graph.owns(sets[0]), sets[0] != empty, graph.is_union(union, sets)
  claim any stack in union { stack != :empty }

  prove graph.listed(sets[0]).has(graph.listed(sets[0])[0])
}

proof fn popped_tops(
  graph: Graph,
  set: [Stack],
  tops: [Stacks],
  items: [Location],
  below: [Stacks],
) {
  require graph.are_tops(tops, set), below.size == tops.size
  require every i in 0..tops.size { below[i] == graph.under(tops[i]) }
  require every item: Location {
    items.has(item) == any i in 0..tops.size { graph.item_of(tops[i]) == item }
  }

  claim every item: Location {
    items.has(item) == any stack in set { stack.top() == item }
  }

  claim tops.has(empty) == set.has(:empty)
  claim every each in below { graph.owns(each) }
  claim every stack in set {
    any each in below { graph.listed(each).has(stack.popped()) }
  }

  claim every each in below {
    every end in graph.listed(each) {
      any stack in set { end == stack.popped() }
    }
  }

  prove every i in 0..tops.size {
    is_popped(graph.listed(below[i]), graph.listed(tops[i]))
      and set.has(graph.listed(tops[i])[0])
      and every stack in graph.listed(tops[i]) { stack.top() == graph.item_of(tops[i]) }
  }

  prove every i in 0..tops.size {
    every end in graph.listed(below[i]) {
      any stack in set { end == stack.popped() }
    }
  } by {
    prove every stack in graph.listed(tops[i]) { set.has(stack) }
  }
}

// Whether `reached` is what `reach` returns, if it can pass through every node but the `ends`.
spec fn Graph.is_reach(self, start: Stacks, reached: [Stacks], ends: [Stacks]) -> Bool {
  @owns(start)
    and reached.has(start)
    and (every each in reached { each.index <= start.index })
    and (every each in ends { reached.has(each) })
    and (every parent in reached {
      every child: Stacks {
        if not ends.has(parent) and @has_child(parent, child) { reached.has(child) }
      }
    })
    and every child in reached {
      child == start or any parent in reached { not ends.has(parent) and @has_child(parent, child) }
    }
}

proof fn reached_items(graph: Graph, start: Stacks, reached: [Stacks]) {
  require graph.is_reach(start, reached, [])
  claim every item: Location {
    (any each in reached { graph.item_of(each) == item })
      == any stack in graph.listed(start) { stack.has(item) }
  }

  prove every item: Location {
    every stack in graph.listed(start) {
      if stack.has(item) {
        any each in reached { graph.item_of(each) == item }
      }
    }
  } by {
    down_to_item(graph, start, reached, start, stack, item)
  }

  prove every each in reached {
    if graph.item_of(each) is some(item) {
      any stack in graph.listed(start) { stack.has(item) }
    }
  } by {
    if graph.item_of(each) is some(top) {
      up_from_item(graph, start, reached, each, graph.listed(each)[0], top)
    }
  }
}

proof fn down_to_item(
  graph: Graph,
  start: Stacks,
  reached: [Stacks],
  from: Stacks,
  stack: Stack,
  item: Location,
) {
  require graph.is_reach(start, reached, []),
    reached.has(from),
    graph.listed(from).has(stack),
    stack.has(item)
  decreases from.index
  claim any each in reached { graph.item_of(each) == item }

  if graph.nodes[from.index] is :fork(fork) {
    part = if graph.listed(fork.older).has(stack) { fork.older } else { fork.newer }
    down_to_item(graph, start, reached, part, stack, item)
  }

  if graph.nodes[from.index] is :item(top, below) and top != item {
    down_to_item(graph, start, reached, below, stack.popped(), item)
  }
}

proof fn up_from_item(
  graph: Graph,
  start: Stacks,
  reached: [Stacks],
  from: Stacks,
  stack: Stack,
  item: Location,
) {
  require graph.is_reach(start, reached, []),
    reached.has(from),
    graph.listed(from).has(stack),
    stack.has(item)
  decreases start.index - from.index
  claim any whole in graph.listed(start) { whole.has(item) }

  if reached.first_where(each => graph.has_child(each, from)) is some(parent) {
    up_from_item(graph, start, reached, parent, graph.as_in(parent, stack), item)
  }
}

// A child's stack, as its parent has it.
spec fn Graph.as_in(self, parent: Stacks, stack: Stack) -> Stack {
  if @owns(parent) and @nodes[parent.index] is :item(top, _) { :on(top, stack) } else { stack }
}

proof fn reached_below(graph: Graph, start: Stacks, line: Int, reached: [Stacks], older: [Stacks]) {
  require graph.is_reach(start, reached, older)
  require every each in reached {
    older.has(each) != graph.nodes[each.index].has_items_since(line)
  }

  claim older.size > 0
  claim every stack in graph.listed(start) {
    any each in older { graph.listed(each).has(stack.before(line)) }
  }

  claim every each in older {
    every end in graph.listed(each) {
      any stack in graph.listed(start) { end == stack.before(line) }
    }
  }

  prove every stack in graph.listed(start) {
    any each in older { graph.listed(each).has(stack.before(line)) }
  } by {
    down_to_older(graph, start, line, reached, older, start, stack)
  }

  prove every each in older {
    every end in graph.listed(each) {
      any stack in graph.listed(start) { end == stack.before(line) }
    }
  } by {
    up_from_older(graph, start, line, reached, older, each, end)
  }
}

proof fn down_to_older(
  graph: Graph,
  start: Stacks,
  line: Int,
  reached: [Stacks],
  older: [Stacks],
  from: Stacks,
  stack: Stack,
) {
  require graph.is_reach(start, reached, older), reached.has(from), graph.listed(from).has(stack)
  require every each in reached {
    older.has(each) != graph.nodes[each.index].has_items_since(line)
  }

  decreases from.index
  claim any each in older { graph.listed(each).has(stack.before(line)) }

  if older.has(from) { return }
  if graph.nodes[from.index] is :fork(fork) {
    part = if graph.listed(fork.older).has(stack) { fork.older } else { fork.newer }
    down_to_older(graph, start, line, reached, older, part, stack)
  }

  if graph.nodes[from.index] is :item(_, below) {
    down_to_older(graph, start, line, reached, older, below, stack.popped())
  }
}

proof fn up_from_older(
  graph: Graph,
  start: Stacks,
  line: Int,
  reached: [Stacks],
  older: [Stacks],
  from: Stacks,
  stack: Stack,
) {
  require graph.is_reach(start, reached, older), reached.has(from), graph.listed(from).has(stack)
  require every each in reached {
    older.has(each) != graph.nodes[each.index].has_items_since(line)
  }

  decreases start.index - from.index
  claim any whole in graph.listed(start) { whole.before(line) == stack.before(line) }

  if reached.first_where(each => not older.has(each) and graph.has_child(each, from))
      is some(parent) {
    up_from_older(graph, start, line, reached, older, parent, graph.as_in(parent, stack))
  }
}

proof fn restack_item(
  after: [Stack],
  moved: [Stack],
  set: [Stack],
  below: [Stack],
  item: Location,
  line: Int,
  bases: [Stack],
) {
  require item.line >= line, is_pushed(after, moved, item), is_pushed(set, below, item)
  require is_restacked(moved, below, line, bases)
  claim is_restacked(after, set, line, bases)
}

proof fn restack_union(
  graph: Graph,
  after: [Stack],
  moved: [Stacks],
  set: [Stack],
  parts: [Stacks],
  line: Int,
  bases: [Stack],
) {
  require graph.is_union(after, moved), graph.is_union(set, parts), moved.size == parts.size
  require every i in 0..parts.size {
    is_restacked(graph.listed(moved[i]), graph.listed(parts[i]), line, bases)
  }

  claim is_restacked(after, set, line, bases)

  prove every i in 0..parts.size {
    every end in graph.listed(moved[i]) {
      any stack in set {
        any base in bases { end == stack.since(line).above(base) }
      }
    }
  } by {
    prove every stack in graph.listed(parts[i]) { set.has(stack) }
  }
}

proof fn same_pushed(after: [Stack], moved: [Stack], set: [Stack], below: [Stack], item: Location) {
  require is_pushed(after, moved, item), is_pushed(set, below, item), are_same(moved, below)
  claim are_same(after, set)
}
