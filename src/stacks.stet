// Sets of stacks. After n optional calls there are 2^n ways that the open calls could stand, so the
// stacks aren't listed. They're the paths through a graph, which grows a little with each change.
part proofs/stacks

import ./plain_stack { Stack }
import ./tree { Location }

// Stands for a set of stacks that isn't empty. It keeps its meaning as the graph grows, until a
// `compact` goes back to a mark from before it was made.
pub type Stacks { index: Size }

// A node only refers to nodes before it.
type Node = bottom | item(Location, Stacks) | fork(Fork)

// The union of two sets. A set's *tops* are the items, or the bottom, that its forks lead to, and
// its forks are a binary trie of their indexes. So one path leads to each top, and sets that are
// much alike share most of their forks. No claim depends on that shape, but the speed does, and so
// does listing each top once and in order.
data Fork {
  older: Stacks,
  newer: Stacks,
  span: Span,
  // The last line that's on top of any stack.
  last_line: Int,
}

// The least and the greatest index of a set's tops.
data Span { first: Size, last: Size }

// `sets` lists the stacks that each node stands for. `forks` finds a fork by its halves.
pub type Graph {
  nodes: List<Node>,
  forks: Map<(Stacks, Stacks), Stacks> = Map(),
  // How many of the nodes `restack` made.
  copies: Size = 0,
  sets: ProofOnly<List<List<Stack>>>,
}
  claim @copies <= @nodes.size
  claim @sets.size == @nodes.size and @nodes.size > 0 and @nodes[0] is :bottom
  claim @sets[0] == [:empty]
  claim every index, node in @nodes { stands_for(node, index, @sets) }
  claim every halves, stacks in @forks {
    stacks.index < @nodes.size
      and @nodes[stacks.index] is :fork(fork)
      and halves == (fork.older, fork.newer)
  }

// How far a graph had grown at some point.
pub type Mark { size: Size, copies: Size }

pub data Popped {
  // The top item of each stack, in the order they were pushed.
  items: List<Location>,
  // Whether one of the stacks had nothing to pop.
  may_be_empty: Bool,
  rest: Stacks,
}

// The set that has only the empty stack. No other value stands for it.
pub const empty = Stacks { index: 0 }

pub fn Graph.new() -> Graph { Graph { nodes: [:bottom], sets: proof_only([[:empty]]) } }

pub fn Graph.push(edit self, stacks: Stacks, item: Location) -> Stacks {
  proved require @owns(stacks)
  claim @extends(old self) and @owns(result)
  claim is_pushed(@listed(result), (old self).listed(stacks), item)

  @add(:item(item, stacks), proof_only(@listed(stacks).map(stack => Stack.on(item, stack))))
}

pub fn Graph.pop(edit self, stacks: Stacks) -> Popped {
  proved require @owns(stacks)
  spec before = (old self).listed(stacks)
  claim @extends(old self) and @owns(result.rest)
  claim every item: Location {
    result.items.has(item) == any stack in before { stack.top() == item }
  }

  claim result.may_be_empty == before.has(:empty)
  claim is_popped(@listed(result.rest), before)

  var items = List<Location>(), below = List<Stacks>()
  tops = @tops(stacks)
  for top in tops {
    if @node(top) is :item(item, rest) {
      items.push(item)
      below.push(rest)
    } else {
      below.push(empty)
    }
  }

  proof popped_tops(self, before, tops, items, below)
  Popped { items, may_be_empty: tops.has(empty), rest: @union(below) }
}

// Merges all the tries at once, so that a fork that several of them share is only visited once.
pub fn Graph.union(edit self, sets: [Stacks]) -> Stacks {
  proved require sets.size > 0 and every set in sets { @owns(set) }
  decreases weight(sets)
  claim terminates
  claim @extends(old self) and @owns(result)
  claim (old self).is_union(@listed(result), sets)
  claim result == empty or any stack in @listed(result) { stack != :empty }

  if sets is [only] { return only }
  distinct = without_repeats(sets)
  if distinct is [only] { return only }

  span = @joint_span(distinct)
  (older_sets, newer_sets) = @split(distinct, span.middle())
  spec start = self
  prove every stack: Stack {
    (any set in sets { @listed(set).has(stack) }) == any set in distinct { @listed(set).has(stack) }
  }

  // allow(deep-input): a trie has at most one level for each bit of an index.
  older = @union(older_sets)
  prove start.is_union(@listed(older), older_sets)
  prove every set in newer_sets { @owns(set) and @listed(set) == start.listed(set) }
  newer = @union(newer_sets)
  prove start.is_union(@listed(newer), newer_sets)
  proof not_only_empty(start, newer_sets, @listed(newer))
  @fork(older, newer, span)
}

fn without_repeats(sets: [Stacks]) -> List<Stacks> {
  claim every set: Stacks { result.has(set) == sets.has(set) }
  claim weight(result) <= weight(sets) and (result.size < 2 or result[0] != result[1])

  var distinct = copy sets
  distinct.sort_by_int(set => set.index)
  spec sorted = distinct
  distinct.dedup()
  proof deduped_sets(sorted)
  distinct
}

fn Graph.joint_span(self, sets: [Stacks]) -> Span {
  proved require sets.size > 0 and every set in sets { @owns(set) }
  claim every set in sets {
    result.first <= @span(set).first and @span(set).last <= result.last
  }

  claim any set in sets { @span(set).first == result.first }
  claim any set in sets { @span(set).last == result.last }

  var joint = @span(sets[0])
  for set in sets {
    span = @span(set)
    joint = Span { first: min(joint.first, span.first), last: max(joint.last, span.last) }
  }

  joint
}

// Returns sets for the tops whose indexes are below `middle`, and sets for the rest.
fn Graph.split(self, sets: [Stacks], middle: Int) -> (List<Stacks>, List<Stacks>) {
  proved require middle > 0 and every set in sets { @owns(set) }
  claim @is_split(sets, middle, result.0, result.1)

  var older = List<Stacks>(), newer = List<Stacks>()
  for index, set in sets {
    invariant @is_split(sets[..index], middle, older, newer)

    if @node(set) is :fork(fork) and fork.span.first < middle <= fork.span.last {
      older.push(fork.older)
      newer.push(fork.newer)
    } else if @span(set).last < middle {
      older.push(set)
    } else {
      newer.push(set)
    }
  }

  (older, newer)
}

// Only adds a node if there's none with these halves, so that equal sets of tops share their forks.
fn Graph.fork(edit self, older: Stacks, newer: Stacks, span: Span) -> Stacks {
  proved require @owns(older) and @owns(newer) and newer != empty and span.first < span.last
  claim @extends(old self) and @owns(result)
  claim every stack: Stack {
    @listed(result).has(stack) == (@listed(older).has(stack) or @listed(newer).has(stack))
  }

  if @forks.get((older, newer)) is some(known) { return known }

  last_line = max(@node(older).last_line(), @node(newer).last_line())
  spec both = @listed(older) + @listed(newer)
  made = @add(:fork(Fork { older, newer, span, last_line }), proof_only(both))
  @forks[(older, newer)] = made
  made
}

fn Graph.span(self, stacks: Stacks) -> Span {
  proved require @owns(stacks)

  :fork(fork) = @node(stacks) else return Span { first: stacks.index, last: stacks.index }
  fork.span
}

// Returns the index at which the highest bit that differs within the span becomes 1. Only a fork
// with this same middle can have tops on both sides of it.
fn Span.middle(self) -> Int {
  proved require @first < @last
  claim @first < result <= @last

  lower_bits = (@first ^ @last).bit_width() - 1
  (@last >> lower_bits) << lower_bits
}

// Returns every item that's in one of the stacks.
pub fn Graph.items(self, stacks: Stacks) -> List<Location> {
  proved require @owns(stacks)
  claim every item: Location {
    result.has(item) == any stack in @listed(stacks) { stack.has(item) }
  }

  reached = @reach(stacks, (_, _) => true)
  proof reached_items(self, stacks, reached)
  reached.filter_map(each => if @node(each) is :item(item, _) { item } else { none })
}

// Returns whether one of the stacks has an item from `line` or later. This function and the next
// two only look for those on top of a stack, since lines rise from its bottom to its top.
pub fn Graph.has_items_since(self, stacks: Stacks, line: Int) -> Bool {
  proved require @owns(stacks)
  claim result == any stack in @listed(stacks) { stack.has_top_since(line) }

  @node(stacks).has_items_since(line)
}

// Returns the stacks without the items from `line` or later.
pub fn Graph.below(edit self, stacks: Stacks, line: Int) -> Stacks {
  proved require @owns(stacks)
  claim @extends(old self) and @owns(result)
  claim is_below(@listed(result), (old self).listed(stacks), line)

  reached = @reach(stacks, (_, node) => node.has_items_since(line))
  older = reached.filter(each => not @node(each).has_items_since(line))
  proof reached_below(self, stacks, line, reached, older)
  @union(older)
}

// Returns the items from `line` or later, placed on top of each stack in `base`.
pub fn Graph.restack(edit self, stacks: Stacks, line: Int, base: Stacks) -> Stacks {
  proved require @owns(stacks) and @owns(base)
  spec start = old self
  claim @extends(start) and @owns(result)
  claim is_restacked(@listed(result), start.listed(stacks), line, start.listed(base))

  // The oldest nodes come first, so a node's children are moved before it is.
  var moved = Map<Stacks, Stacks>()
  size_before = @nodes.size
  reached = @reach(stacks, (_, node) => node.has_items_since(line))
  for each in reached {
    invariant @extends(start) and @copies == start.copies and @nodes.size >= size_before
    invariant every from, to in moved {
      start.owns(from)
        and @owns(to)
        and is_restacked(@listed(to), start.listed(from), line, start.listed(base))
    }

    moved[each] = @restack_node(each, line, base, moved)
  }

  @copies += @nodes.size - size_before
  moved_to(moved, stacks)
}

fn Graph.restack_node(
  edit self,
  stacks: Stacks,
  line: Int,
  base: Stacks,
  moved: Map<Stacks, Stacks>,
) -> Stacks {
  spec start = old self
  proved require @owns(stacks) and @owns(base)
  proved require every from, to in moved {
    @owns(from) and @owns(to) and is_restacked(@listed(to), @listed(from), line, @listed(base))
  }

  claim @extends(start) and @owns(result)
  claim is_restacked(@listed(result), start.listed(stacks), line, start.listed(base))

  if not @has_items_since(stacks, line) { return base }

  match @node(stacks) {
    :bottom => base
    :item(item, below) => {
      rest = moved_to(moved, below)
      pushed = @push(rest, item)
      proof restack_item(
        @listed(pushed),
        start.listed(rest),
        start.listed(stacks),
        start.listed(below),
        item,
        line,
        start.listed(base),
      )
      pushed
    }
    :fork(fork) => {
      targets = [moved_to(moved, fork.older), moved_to(moved, fork.newer)]
      spec parts = [fork.older, fork.newer]
      joined = @union(targets)
      proof restack_union(
        start,
        @listed(joined),
        targets,
        start.listed(stacks),
        parts,
        line,
        start.listed(base),
      )
      joined
    }
  }
}

pub fn Graph.mark(self) -> Mark { Mark { size: @nodes.size, copies: @copies } }

// Compacting costs about as much as copying every node since the mark. So it waits until there are
// three copies for each other node, which bounds both its share of the time and the memory wasted.
pub fn Graph.is_worth_compacting(self, mark: Mark) -> Bool {
  4 * (@copies - mark.copies) > 3 * (@nodes.size - mark.size)
}

// Takes the graph back to a mark, and makes `sets` again. Returns what now stands for each of them.
// Any other set that was made since the mark is lost.
pub fn Graph.compact(
  edit self,
  mark: Mark,
  marked: ProofOnly<Graph>,
  sets: [Stacks],
) -> List<Stacks> {
  proved require mark == marked.mark() and @extends(marked) and every set in sets { @owns(set) }
  spec start = old self
  claim @extends(marked) and result.size == sets.size
  claim every i, set in sets {
    @owns(result[i]) and are_same(@listed(result[i]), start.listed(set))
  }

  needed = @needed_since(mark, sets)
  nodes = needed.map(each => @node(each))
  @go_back(mark, marked)

  // The oldest nodes come first, so the items stay in order.
  var moved = Map<Stacks, Stacks>()
  for index, each in needed {
    invariant @extends(marked)
    invariant every from, to in moved {
      start.owns(from) and @owns(to) and are_same(@listed(to), start.listed(from))
    }

    moved[each] = if each.index < mark.size {
      each
    } else {
      @remake(nodes[index], moved, proof_only(start), proof_only(each))
    }
  }

  sets.map(set => moved_to(moved, set))
}

// Returns the sets, and all that those since the mark refer to, oldest first.
fn Graph.needed_since(self, mark: Mark, sets: [Stacks]) -> List<Stacks> {
  proved require every set in sets { @owns(set) }
  claim every each in result { @owns(each) }

  var needed = List<Stacks>()
  for set in sets {
    needed.append(@reach(set, (each, _) => each.index >= mark.size))
  }

  without_repeats(needed)
}

fn Graph.go_back(edit self, mark: Mark, marked: ProofOnly<Graph>) {
  proved require mark == marked.mark() and @extends(marked)
  claim @extends(marked)

  prove @owns(Stacks { index: mark.size - 1 }) and marked.owns(Stacks { index: mark.size - 1 })
  for index in mark.size..@nodes.size {
    invariant every halves, stacks in @forks {
      (stacks.index < mark.size or index <= stacks.index) and (old @forks).get(halves) == stacks
    }

    if @nodes[index] is :fork(fork) { @forks.swap_remove((fork.older, fork.newer)) }
  }

  @nodes.truncate(mark.size)
  @copies = mark.copies
  @sets = proof_only(@sets[..mark.size])
}

// `node` was `stacks` in the earlier graph, and `moved` has what now stands for its children.
fn Graph.remake(
  edit self,
  node: Node,
  moved: Map<Stacks, Stacks>,
  earlier: ProofOnly<Graph>,
  stacks: ProofOnly<Stacks>,
) -> Stacks {
  proved require earlier.owns(stacks) and node == earlier.nodes[stacks.index]
  proved require every from, to in moved {
    earlier.owns(from) and @owns(to) and are_same(@listed(to), earlier.listed(from))
  }

  claim @extends(old self) and @owns(result) and are_same(@listed(result), earlier.listed(stacks))

  match node {
    :bottom => empty
    :item(item, below) => {
      rest = moved_to(moved, below)
      pushed = @push(rest, item)
      proof same_pushed(
        @listed(pushed),
        (old self).listed(rest),
        earlier.listed(stacks),
        earlier.listed(below),
        item,
      )
      pushed
    }
    :fork(fork) => @union([moved_to(moved, fork.older), moved_to(moved, fork.newer)])
  }
}

fn moved_to(moved: Map<Stacks, Stacks>, stacks: Stacks) -> Stacks {
  moved.get(stacks) else panic("a node only refers to nodes before it")
}

fn Node.has_items_since(self, line: Int) -> Bool { self is not :bottom and @last_line() >= line }

fn Node.last_line(self) -> Int {
  match self {
    :bottom => Int.min_value()
    :item(item, _) => item.line
    :fork(fork) => fork.last_line
  }
}

// Returns the node at the top of each stack, which is an item or the bottom, oldest first.
fn Graph.tops(self, stacks: Stacks) -> List<Stacks> {
  proved require @owns(stacks)
  claim @are_tops(result, @listed(stacks))

  var tops = List<Stacks>()
  @add_tops(stacks, edit tops)
  proof all_tops(self, stacks)
  tops
}

fn Graph.add_tops(self, stacks: Stacks, edit tops: List<Stacks>) {
  proved require @owns(stacks)
  decreases stacks.index
  claim terminates
  claim tops == old tops + @tops_of(stacks)

  :fork(fork) = @node(stacks) else return tops.push(stacks)

  // allow(deep-input): a trie has at most one level for each bit of an index.
  @add_tops(fork.older, edit tops)
  @add_tops(fork.newer, edit tops)
}

// Returns the nodes that are found from `start` by going through those that `can_pass`, oldest
// first.
fn Graph.reach(self, start: Stacks, can_pass: fn(Stacks, Node) -> Bool) -> List<Stacks> {
  proved require @owns(start)
  claim result.has(start) and every each in result { each.index <= start.index }
  claim every parent in result {
    every child: Stacks {
      if @has_child(parent, child) and can_pass(parent, @nodes[parent.index]) { result.has(child) }
    }
  }

  claim every child in result {
    child == start or any parent in result {
      @has_child(parent, child) and can_pass(parent, @nodes[parent.index])
    }
  }

  var found = Set.of([start])

  // The set is also the queue, and it can't have more keys than there are nodes.
  for next in 0..@nodes.size {
    invariant found.has(start)
      and next <= found.size
      and every each in found { each.index <= start.index }
    invariant every i in 0..next {
      every child: Stacks {
        if @has_child(found.key_at(i), child)
            and can_pass(found.key_at(i), @nodes[found.key_at(i).index]) {
          found.has(child)
        }
      }
    }

    invariant every child in found {
      child == start or any parent in found {
        @has_child(parent, child) and can_pass(parent, @nodes[parent.index])
      }
    }

    if next >= found.size { break }
    stacks = found.key_at(next)
    if not can_pass(stacks, @node(stacks)) { continue }
    match @node(stacks) {
      :bottom => {}
      :item(_, below) => found.add(below)
      :fork(fork) => found.extend([fork.older, fork.newer])
    }
  }

  spec keys = found
  proof pigeonhole_in_range(found.keys(), each => each.index, 0, @nodes.size)
  prove every parent in found {
    every child: Stacks {
      if @has_child(parent, child) and can_pass(parent, @nodes[parent.index]) { found.has(child) }
    }
  }

  var nodes = found.into_list()
  prove every each: Stacks { nodes.has(each) == keys.has(each) }
  nodes.sort_by_int(each => each.index)
  prove every each: Stacks { nodes.has(each) == keys.has(each) }
  nodes
}

fn Graph.add(edit self, take node: Node, set: ProofOnly<List<Stack>>) -> Stacks {
  proved require stands_for(node, @nodes.size, @sets + [set])
  claim @extends(old self) and @owns(result) and @listed(result) == set

  @nodes.push(node)
  @sets = proof_only(@sets + [set])
  Stacks { index: @nodes.size - 1 }
}

fn Graph.node(self, stacks: Stacks) -> read Node {
  require stacks.index < @nodes.size

  @nodes[stacks.index]
}

// What a graph means, for the claims.

pub spec fn Graph.owns(self, stacks: Stacks) -> Bool { stacks.index < @sets.size }

pub spec fn Graph.listed(self, stacks: Stacks) -> [Stack] {
  if @owns(stacks) { @sets[stacks.index] } else { [] }
}

// Whether the earlier graph's sets still mean what they did.
pub spec fn Graph.extends(self, earlier: Graph) -> Bool {
  every stacks: Stacks {
    if earlier.owns(stacks) { @owns(stacks) and @listed(stacks) == earlier.listed(stacks) }
  }
}

pub spec fn Graph.is_union(self, after: [Stack], sets: [Stacks]) -> Bool {
  every stack: Stack {
    after.has(stack) == any set in sets { @listed(set).has(stack) }
  }
}

pub spec fn are_same(set: [Stack], other: [Stack]) -> Bool {
  every stack: Stack { set.has(stack) == other.has(stack) }
}

pub spec fn is_only_empty(set: [Stack]) -> Bool {
  every stack: Stack { set.has(stack) == (stack == :empty) }
}

pub spec fn is_pushed(after: [Stack], before: [Stack], item: Location) -> Bool {
  (every stack in before { after.has(:on(item, stack)) })
    and every end in after { end is :on(top, rest) and top == item and before.has(rest) }
}

pub spec fn is_popped(after: [Stack], before: [Stack]) -> Bool {
  (every stack in before { after.has(stack.popped()) }) and every end in after {
    any stack in before { end == stack.popped() }
  }
}

pub spec fn is_below(after: [Stack], before: [Stack], line: Int) -> Bool {
  (every stack in before { after.has(stack.before(line)) }) and every end in after {
    any stack in before { end == stack.before(line) }
  }
}

pub spec fn is_restacked(after: [Stack], before: [Stack], line: Int, bases: [Stack]) -> Bool {
  (every stack in before {
    every base in bases { after.has(stack.since(line).above(base)) }
  })
    and every end in after {
      any stack in before {
        any base in bases { end == stack.since(line).above(base) }
      }
    }
}
