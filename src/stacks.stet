// Sets of stacks. After n optional calls there are 2^n ways that the open calls could stand, so the
// stacks aren't listed. They're the paths through a graph, which grows by a node for each change.
import ./tree { Location }

// Stands for a set of stacks that isn't empty. It keeps its meaning as the graph grows.
pub type Stacks { index: Size }

// A node only refers to nodes before it.
type Node = bottom | item(Location, Stacks) | any_of(List<Stacks>)

pub type Graph { nodes: List<Node> }

// A point in a graph's growth, which tells the items pushed since then from the older ones.
pub type Mark { size: Size }

pub data Popped {
  // The top item of each stack, in the order they were pushed.
  items: List<Location>,
  // Whether one of the stacks had nothing to pop.
  may_be_empty: Bool,
  rest: Stacks,
}

// The set that has only the empty stack. No other value stands for it.
pub const empty = Stacks { index: 0 }

pub fn Graph.new() -> Graph { Graph { nodes: [:bottom] } }

pub fn Graph.mark(self) -> Mark { Mark { size: @nodes.size } }

pub fn Graph.push(edit self, stacks: Stacks, item: Location) -> Stacks { @add(:item(item, stacks)) }

pub fn Graph.pop(edit self, stacks: Stacks) -> Popped {
  var items = List<Location>(), below = List<Stacks>()
  tops = @tops(stacks)
  for top in tops {
    if @node(top) is :item(item, rest) {
      items.push(item)
      below.push(rest)
    } else {
      below.push(empty)
    }
  }

  Popped { items, may_be_empty: tops.has(empty), rest: @union(below) }
}

pub fn Graph.union(edit self, sets: [Stacks]) -> Stacks {
  distinct = Set.of(sets).into_list()
  if distinct is [only] { only } else { @add(:any_of(distinct)) }
}

// Returns every item that's in one of the stacks.
pub fn Graph.items(self, stacks: Stacks) -> List<Location> {
  @reach(stacks, _ => true)
    .filter_map(each => if @node(each) is :item(item, _) { item } else { none })
}

// Returns whether one of the stacks has an item that was pushed after `mark`.
pub fn Graph.has_items_since(self, stacks: Stacks, mark: Mark) -> Bool {
  @reach(stacks, each => each.is_after(mark))
    .any(each => each.is_after(mark) and @node(each) is :item(_, _))
}

// Returns the stacks without the items that were pushed after `mark`.
pub fn Graph.below(edit self, stacks: Stacks, mark: Mark) -> Stacks {
  @union(@reach(stacks, each => each.is_after(mark)).filter(each => not each.is_after(mark)))
}

// Returns the items that were pushed after `mark`, placed on top of each stack in `base`.
pub fn Graph.restack(edit self, stacks: Stacks, mark: Mark, base: Stacks) -> Stacks {
  // The oldest nodes come first, so a node's children are moved before it is.
  var moved = Map<Stacks, Stacks>()
  for each in @reach(stacks, each => each.is_after(mark)) {
    moved[each] = if not each.is_after(mark) {
      base
    } else {
      match @node(each) {
        :bottom => base
        :item(item, below) => @push(moved_to(moved, below), item)
        :any_of(sets) => @union(sets.map(set => moved_to(moved, set)))
      }
    }
  }

  moved_to(moved, stacks)
}

fn moved_to(moved: Map<Stacks, Stacks>, stacks: Stacks) -> Stacks {
  moved.get(stacks) else panic("a node only refers to nodes before it")
}

fn Stacks.is_after(self, mark: Mark) -> Bool { @index >= mark.size }

// Returns the node at the top of each stack, which is an item or the bottom.
fn Graph.tops(edit self, stacks: Stacks) -> List<Stacks> {
  if @node(stacks) is not :any_of(_) { return [stacks] }

  var tops = @reach(stacks, each => @node(each) is :any_of(_))
  tops.retain(each => @node(each) is not :any_of(_))

  // This keeps a long chain of unions from being walked again by each later one.
  @node(stacks) = :any_of(tops)
  tops
}

// Returns the nodes that are found from `start` by going through those that `can_pass`, oldest
// first.
fn Graph.reach(self, start: Stacks, can_pass: fn(Stacks) -> Bool) -> List<Stacks> {
  var found = Set.of([start])

  // The set is also the queue, and it can't have more keys than there are nodes.
  for next in 0..@nodes.size {
    if next >= found.size { break }
    stacks = found.key_at(next)
    if not can_pass(stacks) { continue }
    match @node(stacks) {
      :bottom => {}
      :item(_, below) => found.add(below)
      :any_of(sets) => found.extend(sets)
    }
  }

  var nodes = found.into_list()
  nodes.sort_by_int(each => each.index)
  nodes
}

fn Graph.add(edit self, take node: Node) -> Stacks {
  @nodes.push(node)
  Stacks { index: @nodes.size - 1 }
}

fn Graph.node(self, stacks: Stacks) -> edit Node {
  @nodes.get(stacks.index) else panic("a set of stacks is only used with its own graph")
}
