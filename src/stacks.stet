// Sets of stacks. After n optional calls there are 2^n ways that the open calls could stand, so the
// stacks aren't listed. They're the paths through a graph, which grows by a node for each change.
import ./tree { Location }

// Stands for a set of stacks that isn't empty. It keeps its meaning as the graph grows.
pub type Stacks { index: Size }

// A node only refers to nodes before it. A union keeps the last line that's on top of any stack.
type Node = bottom | item(Location, Stacks) | any_of(List<Stacks>, Int)

pub type Graph { nodes: List<Node> }

pub data Popped {
  // The top item of each stack, in the order they were pushed.
  items: List<Location>,
  // Whether one of the stacks had nothing to pop.
  may_be_empty: Bool,
  rest: Stacks,
}

// The set that has only the empty stack. No other value stands for it.
pub const empty = Stacks { index: 0 }

pub fn Graph.new() -> Graph { Graph { nodes: [:bottom] } }

pub fn Graph.push(edit self, stacks: Stacks, item: Location) -> Stacks { @add(:item(item, stacks)) }

pub fn Graph.pop(edit self, stacks: Stacks) -> Popped {
  var items = List<Location>(), below = List<Stacks>()
  tops = @tops(stacks)
  for top in tops {
    if @node(top) is :item(item, rest) {
      items.push(item)
      below.push(rest)
    } else {
      below.push(empty)
    }
  }

  Popped { items, may_be_empty: tops.has(empty), rest: @union(below) }
}

pub fn Graph.union(edit self, sets: [Stacks]) -> Stacks {
  distinct = Set.of(sets).into_list()
  if distinct is [only] { return only }

  var last_line = 0
  for set in distinct { last_line = max(last_line, @last_line(set)) }
  @add(:any_of(distinct, last_line))
}

// Returns every item that's in one of the stacks.
pub fn Graph.items(self, stacks: Stacks) -> List<Location> {
  @reach(stacks, _ => true)
    .filter_map(each => if @node(each) is :item(item, _) { item } else { none })
}

// Returns whether one of the stacks has an item from `line` or later. This function and the next
// two only look for those on top of a stack, since lines rise from its bottom to its top.
pub fn Graph.has_items_since(self, stacks: Stacks, line: Int) -> Bool {
  stacks != empty and @last_line(stacks) >= line
}

// Returns the stacks without the items from `line` or later.
pub fn Graph.below(edit self, stacks: Stacks, line: Int) -> Stacks {
  reached = @reach(stacks, each => @has_items_since(each, line))
  @union(reached.filter(each => not @has_items_since(each, line)))
}

// Returns the items from `line` or later, placed on top of each stack in `base`.
pub fn Graph.restack(edit self, stacks: Stacks, line: Int, base: Stacks) -> Stacks {
  // The oldest nodes come first, so a node's children are moved before it is.
  var moved = Map<Stacks, Stacks>()
  for each in @reach(stacks, each => @has_items_since(each, line)) {
    moved[each] = if not @has_items_since(each, line) {
      base
    } else {
      match @node(each) {
        :bottom => base
        :item(item, below) => @push(moved_to(moved, below), item)
        :any_of(sets, _) => @union(sets.map(set => moved_to(moved, set)))
      }
    }
  }

  moved_to(moved, stacks)
}

fn moved_to(moved: Map<Stacks, Stacks>, stacks: Stacks) -> Stacks {
  moved.get(stacks) else panic("a node only refers to nodes before it")
}

fn Graph.last_line(self, stacks: Stacks) -> Int {
  match @node(stacks) {
    :bottom => 0
    :item(item, _) => item.line
    :any_of(_, line) => line
  }
}

// Returns the node at the top of each stack, which is an item or the bottom.
fn Graph.tops(edit self, stacks: Stacks) -> List<Stacks> {
  if @node(stacks) is not :any_of(_, _) { return [stacks] }

  var tops = @reach(stacks, each => @node(each) is :any_of(_, _))
  tops.retain(each => @node(each) is not :any_of(_, _))

  // This keeps a long chain of unions from being walked again by each later one.
  @node(stacks) = :any_of(tops, @last_line(stacks))
  tops
}

// Returns the nodes that are found from `start` by going through those that `can_pass`, oldest
// first.
fn Graph.reach(self, start: Stacks, can_pass: fn(Stacks) -> Bool) -> List<Stacks> {
  var found = Set.of([start])

  // The set is also the queue, and it can't have more keys than there are nodes.
  for next in 0..@nodes.size {
    if next >= found.size { break }
    stacks = found.key_at(next)
    if not can_pass(stacks) { continue }
    match @node(stacks) {
      :bottom => {}
      :item(_, below) => found.add(below)
      :any_of(sets, _) => found.extend(sets)
    }
  }

  var nodes = found.into_list()
  nodes.sort_by_int(each => each.index)
  nodes
}

fn Graph.add(edit self, take node: Node) -> Stacks {
  @nodes.push(node)
  Stacks { index: @nodes.size - 1 }
}

fn Graph.node(self, stacks: Stacks) -> edit Node {
  @nodes.get(stacks.index) else panic("a set of stacks is only used with its own graph")
}
