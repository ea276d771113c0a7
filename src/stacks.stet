// Sets of stacks. After n optional calls there are 2^n ways that the open calls could stand, so the
// stacks aren't listed. They're the paths through a graph, which grows by a node for each change.
part proofs/stacks

import ./plain_stack { Stack }
import ./tree { Location }

// Stands for a set of stacks that isn't empty. It keeps its meaning as the graph grows.
pub type Stacks { index: Size }

// A node only refers to nodes before it. A union keeps the last line that's on top of any stack.
type Node = bottom | item(Location, Stacks) | any_of(List<Stacks>, Int)

// `sets` lists the stacks that each node stands for.
pub type Graph { nodes: List<Node>, sets: ProofOnly<List<List<Stack>>> }
  claim @sets.size == @nodes.size and @nodes.size > 0 and @nodes[0] is :bottom
  claim @sets[0] == [:empty]
  claim every index, node in @nodes { stands_for(node, index, @sets) }

pub data Popped {
  // The top item of each stack, in the order they were pushed.
  items: List<Location>,
  // Whether one of the stacks had nothing to pop.
  may_be_empty: Bool,
  rest: Stacks,
}

// The set that has only the empty stack. No other value stands for it.
pub const empty = Stacks { index: 0 }

pub fn Graph.new() -> Graph { Graph { nodes: [:bottom], sets: proof_only([[:empty]]) } }

pub fn Graph.push(edit self, stacks: Stacks, item: Location) -> Stacks {
  proved require @owns(stacks)
  claim @extends(old self) and @owns(result)
  claim is_pushed(@listed(result), (old self).listed(stacks), item)

  @add(:item(item, stacks), proof_only(@listed(stacks).map(stack => Stack.on(item, stack))))
}

pub fn Graph.pop(edit self, stacks: Stacks) -> Popped {
  proved require @owns(stacks)
  spec before = (old self).listed(stacks)
  claim @extends(old self) and @owns(result.rest)
  claim every item: Location {
    result.items.has(item) == any stack in before { stack.top() == item }
  }

  claim result.may_be_empty == before.has(:empty)
  claim is_popped(@listed(result.rest), before)

  var items = List<Location>(), below = List<Stacks>()
  tops = @tops(stacks)
  for index, top in tops {
    invariant below.size == index

    if @node(top) is :item(item, rest) {
      items.push(item)
      below.push(rest)
    } else {
      below.push(empty)
    }
  }

  proof popped_tops(self, before, tops, items, below)
  Popped { items, may_be_empty: tops.has(empty), rest: @union(below) }
}

pub fn Graph.union(edit self, sets: [Stacks]) -> Stacks {
  proved require sets.size > 0 and every set in sets { @owns(set) }
  claim @extends(old self) and @owns(result)
  claim (old self).is_union(@listed(result), sets)
  claim result == empty or any stack in @listed(result) { stack != :empty }

  distinct = Set.of(sets).into_list()
  prove every set: Stacks { distinct.has(set) == sets.has(set) }
  if distinct is [only] { return only }

  var last_line = Int.min_value()
  for index, set in distinct {
    invariant every done in distinct[..index] { @node(done).last_line() <= last_line }
    invariant last_line == Int.min_value()
      or any done in distinct[..index] { @node(done).has_items_since(last_line) }

    last_line = max(last_line, @node(set).last_line())
  }

  prove distinct[0] != distinct[1]
  spec all = @all_listed(distinct)
  proof union_stands(self, distinct, last_line)
  @add(:any_of(distinct, last_line), proof_only(all))
}

// Returns every item that's in one of the stacks.
pub fn Graph.items(self, stacks: Stacks) -> List<Location> {
  proved require @owns(stacks)
  claim every item: Location {
    result.has(item) == any stack in @listed(stacks) { stack.has(item) }
  }

  reached = @reach(stacks, _ => true)
  proof reached_items(self, stacks, reached)
  reached.filter_map(each => if @node(each) is :item(item, _) { item } else { none })
}

// Returns whether one of the stacks has an item from `line` or later. This function and the next
// two only look for those on top of a stack, since lines rise from its bottom to its top.
pub fn Graph.has_items_since(self, stacks: Stacks, line: Int) -> Bool {
  proved require @owns(stacks)
  claim result == any stack in @listed(stacks) { stack.has_top_since(line) }

  @node(stacks).has_items_since(line)
}

// Returns the stacks without the items from `line` or later.
pub fn Graph.below(edit self, stacks: Stacks, line: Int) -> Stacks {
  proved require @owns(stacks)
  claim @extends(old self) and @owns(result)
  claim is_below(@listed(result), (old self).listed(stacks), line)

  reached = @reach(stacks, node => node.has_items_since(line))
  older = reached.filter(each => not @node(each).has_items_since(line))
  proof reached_below(self, stacks, line, reached, older)
  @union(older)
}

// Returns the items from `line` or later, placed on top of each stack in `base`.
pub fn Graph.restack(edit self, stacks: Stacks, line: Int, base: Stacks) -> Stacks {
  proved require @owns(stacks) and @owns(base)
  spec start = old self
  claim @extends(start) and @owns(result)
  claim is_restacked(@listed(result), start.listed(stacks), line, start.listed(base))

  // The oldest nodes come first, so a node's children are moved before it is.
  var moved = Map<Stacks, Stacks>()
  reached = @reach(stacks, node => node.has_items_since(line))
  for each in reached {
    invariant @extends(start)
    invariant every from, to in moved {
      start.owns(from)
        and @owns(to)
        and is_restacked(@listed(to), start.listed(from), line, start.listed(base))
    }

    moved[each] = @restack_node(each, line, base, moved)
  }

  moved_to(moved, stacks)
}

fn Graph.restack_node(
  edit self,
  stacks: Stacks,
  line: Int,
  base: Stacks,
  moved: Map<Stacks, Stacks>,
) -> Stacks {
  spec start = old self
  proved require @owns(stacks) and @owns(base)
  proved require every from, to in moved {
    @owns(from) and @owns(to) and is_restacked(@listed(to), @listed(from), line, @listed(base))
  }

  claim @extends(start) and @owns(result)
  claim is_restacked(@listed(result), start.listed(stacks), line, start.listed(base))

  if not @has_items_since(stacks, line) {
    proof restack_nothing(@listed(stacks), line, @listed(base))
    return base
  }

  match @node(stacks) {
    :bottom => base
    :item(item, below) => {
      rest = moved_to(moved, below)
      pushed = @push(rest, item)
      proof restack_item(
        @listed(pushed),
        start.listed(rest),
        start.listed(stacks),
        start.listed(below),
        item,
        line,
        start.listed(base),
      )
      pushed
    }
    :any_of(sets, _) => {
      targets = sets.map(set => moved_to(moved, set))
      spec parts = sets
      joined = @union(targets)
      proof restack_union(
        start,
        @listed(joined),
        targets,
        start.listed(stacks),
        parts,
        line,
        start.listed(base),
      )
      joined
    }
  }
}

fn moved_to(moved: Map<Stacks, Stacks>, stacks: Stacks) -> Stacks {
  moved.get(stacks) else panic("a node only refers to nodes before it")
}

fn Node.has_items_since(self, line: Int) -> Bool { self is not :bottom and @last_line() >= line }

fn Node.last_line(self) -> Int {
  match self {
    :bottom => Int.min_value()
    :item(item, _) => item.line
    :any_of(_, line) => line
  }
}

// Returns the node at the top of each stack, which is an item or the bottom.
fn Graph.tops(edit self, stacks: Stacks) -> List<Stacks> {
  proved require @owns(stacks)
  claim @sets == old @sets and @are_tops(result, @listed(stacks))

  if @node(stacks) is not :any_of(_, _) { return [stacks] }

  var tops = @reach(stacks, node => node is :any_of(_, _))
  spec reached = tops
  tops.retain(each => @node(each) is not :any_of(_, _))
  proof reached_tops(self, stacks, reached, tops)

  // This keeps a long chain of unions from being walked again by each later one.
  @nodes[stacks.index] = :any_of(tops, @node(stacks).last_line())
  tops
}

// Returns the nodes that are found from `start` by going through those that `can_pass`, oldest
// first.
fn Graph.reach(self, start: Stacks, can_pass: fn(Node) -> Bool) -> List<Stacks> {
  proved require @owns(start)
  claim result.has(start) and every each in result { each.index <= start.index }
  claim every parent in result {
    every child: Stacks {
      if @has_child(parent, child) and can_pass(@nodes[parent.index]) { result.has(child) }
    }
  }

  claim every child in result {
    child == start
      or any parent in result { @has_child(parent, child) and can_pass(@nodes[parent.index]) }
  }

  var found = Set.of([start])

  // The set is also the queue, and it can't have more keys than there are nodes.
  for next in 0..@nodes.size {
    invariant found.has(start)
      and next <= found.size
      and every each in found { each.index <= start.index }
    invariant every i in 0..next {
      every child: Stacks {
        if @has_child(found.key_at(i), child) and can_pass(@nodes[found.key_at(i).index]) {
          found.has(child)
        }
      }
    }

    invariant every child in found {
      child == start
        or any parent in found { @has_child(parent, child) and can_pass(@nodes[parent.index]) }
    }

    if next >= found.size { break }
    stacks = found.key_at(next)
    if not can_pass(@node(stacks)) { continue }
    match @node(stacks) {
      :bottom => {}
      :item(_, below) => found.add(below)
      :any_of(sets, _) => found.extend(sets)
    }
  }

  spec keys = found
  proof pigeonhole_in_range(found.keys(), each => each.index, 0, @nodes.size)
  prove every parent in found {
    every child: Stacks {
      if @has_child(parent, child) and can_pass(@nodes[parent.index]) { found.has(child) }
    }
  }

  var nodes = found.into_list()
  prove every each: Stacks { nodes.has(each) == keys.has(each) }
  nodes.sort_by_int(each => each.index)
  prove every each: Stacks { nodes.has(each) == keys.has(each) }
  nodes
}

fn Graph.add(edit self, take node: Node, set: ProofOnly<List<Stack>>) -> Stacks {
  proved require stands_for(node, @nodes.size, @sets + [set])
  claim @extends(old self) and @owns(result) and @listed(result) == set

  @nodes.push(node)
  @sets = proof_only(@sets + [set])
  Stacks { index: @nodes.size - 1 }
}

fn Graph.node(self, stacks: Stacks) -> read Node {
  require stacks.index < @nodes.size

  @nodes[stacks.index]
}

// What a graph means, for the claims.

pub spec fn Graph.owns(self, stacks: Stacks) -> Bool { stacks.index < @sets.size }

pub spec fn Graph.listed(self, stacks: Stacks) -> [Stack] {
  if @owns(stacks) { @sets[stacks.index] } else { [] }
}

// Whether the earlier graph's sets still mean what they did.
pub spec fn Graph.extends(self, earlier: Graph) -> Bool {
  every stacks: Stacks {
    if earlier.owns(stacks) { @owns(stacks) and @listed(stacks) == earlier.listed(stacks) }
  }
}

pub spec fn Graph.is_union(self, after: [Stack], sets: [Stacks]) -> Bool {
  every stack: Stack {
    after.has(stack) == any set in sets { @listed(set).has(stack) }
  }
}

pub spec fn is_only_empty(set: [Stack]) -> Bool {
  every stack: Stack { set.has(stack) == (stack == :empty) }
}

pub spec fn is_pushed(after: [Stack], before: [Stack], item: Location) -> Bool {
  (every stack in before { after.has(:on(item, stack)) })
    and every end in after { end is :on(top, rest) and top == item and before.has(rest) }
}

pub spec fn is_popped(after: [Stack], before: [Stack]) -> Bool {
  (every stack in before { after.has(stack.popped()) }) and every end in after {
    any stack in before { end == stack.popped() }
  }
}

pub spec fn is_below(after: [Stack], before: [Stack], line: Int) -> Bool {
  (every stack in before { after.has(stack.before(line)) }) and every end in after {
    any stack in before { end == stack.before(line) }
  }
}

pub spec fn is_restacked(after: [Stack], before: [Stack], line: Int, bases: [Stack]) -> Bool {
  (every stack in before {
    every base in bases { after.has(stack.since(line).above(base)) }
  })
    and every end in after {
      any stack in before {
        any base in bases { end == stack.since(line).above(base) }
      }
    }
}
