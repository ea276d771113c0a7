// Each change makes a new set from earlier ones, which its numbers pick.
type Change = push(u8) | pop(u8) | union(u8, u8) | below(u8, u8) | restack(u8, u8, u8)

// A set in the graph, and the same set with each stack written out as its items' lines.
data Both { stacks: Stacks, listed: Set<List<Int>> }

fn lines(items: [Location]) -> Set<Int> { Set.of(items.map(item => item.line)) }

// Returns a stack's older items, and the ones on top of them from `since` or later.
fn split(stack: [Int], since: Int) -> (List<Int>, List<Int>) {
  older = (stack.find_last_where(line => line < since) else -1) + 1
  (copy stack[..older], copy stack[older..])
}

// A pop walks from a set to its tops. That has to cost no more than listing them does, however many
// changes led to the set.
fn expect_short_walk(graph: Graph, stacks: Stacks) {
  walked = graph.reach(stacks, (_, node) => node is not :item(_, _))
  expect walked.size < 2 * walked.count(each => graph.node(each) is :item(_, _) | :bottom)
}

test "a graph behaves like sets of plain lists, and its sets stay cheap to pop" (
  changes: List<Change>,
) {
  var graph = Graph.new()
  var sets: List<Both> = [Both { stacks: empty, listed: Set.of([List<Int>()]) }]
  for line, change in changes {
    made = match change {
      :push(pick) => {
        both = sets[Int(pick) % sets.size]
        Both {
          stacks: graph.push(both.stacks, Location { line, column: 1 }),
          listed: Set.of(both.listed.map(stack => stack + [line])),
        }
      }
      :pop(pick) => {
        both = sets[Int(pick) % sets.size]
        popped = graph.pop(both.stacks)
        expect lines(popped.items) == Set.of(both.listed.filter_map(stack => stack.last()))
        expect popped.may_be_empty == both.listed.any(stack => stack.is_empty())
        Both {
          stacks: popped.rest,
          listed: Set.of(both.listed.map(stack => copy stack[..max(stack.size - 1, 0)])),
        }
      }
      :union(first, second) => {
        (a, b) = (sets[Int(first) % sets.size], sets[Int(second) % sets.size])
        Both { stacks: graph.union([a.stacks, b.stacks]), listed: a.listed.union(b.listed) }
      }
      :below(pick, cut) => {
        (both, since) = (sets[Int(pick) % sets.size], Int(cut) % (line + 1))
        Both {
          stacks: graph.below(both.stacks, since),
          listed: Set.of(both.listed.map(stack => split(stack, since).0)),
        }
      }
      :restack(first, cut, second) => {
        (a, b) = (sets[Int(first) % sets.size], sets[Int(second) % sets.size])
        since = Int(cut) % (line + 1)
        listed =
          a.listed.keys().flat_map(stack => b.listed.map(base => base + split(stack, since).1))
        Both { stacks: graph.restack(a.stacks, since, b.stacks), listed: Set.of(listed) }
      }
    }

    expect lines(graph.items(made.stacks)) == Set.of(made.listed.keys().flat_map(stack => stack))
    expect (made.stacks == empty) == made.listed.all(stack => stack.is_empty())
    expect_short_walk(graph, made.stacks)
    tops = graph.tops(made.stacks).map(top => top.index)
    expect tops == Set.of(tops).keys().sorted()
    sets.push(made)
  }
}

test "the items from a line on can be lifted off, and put on another base" {
  var graph = Graph.new()
  first = graph.push(empty, Location { line: 1, column: 1 })
  second = graph.push(first, Location { line: 2, column: 1 })
  either = graph.union([first, second])
  expect graph.below(either, 2) == first

  moved = graph.restack(either, 2, empty)
  popped = graph.pop(moved)
  expect lines(popped.items) == Set.of([2]) and popped.may_be_empty and popped.rest == empty
}

test "has_items_since only finds the items from its line on" {
  var graph = Graph.new()
  before = graph.push(empty, Location { line: 1, column: 1 })
  after = graph.push(before, Location { line: 2, column: 1 })
  (with_new, without_new) = (graph.union([empty, after]), graph.union([empty, before]))
  expect graph.has_items_since(with_new, 2) and not graph.has_items_since(without_new, 2)
}

// Returns the items of each pop in turn, until the stacks are all empty.
fn pops(take graph: Graph, stacks: Stacks) -> List<(List<Location>, Bool)> {
  var found = List<(List<Location>, Bool)>(), rest = stacks
  while rest != empty {
    popped = graph.pop(rest)
    found.push((popped.items, popped.may_be_empty))
    rest = popped.rest
  }

  found
}

// Each pair of numbers picks two sets, to make a new one from.
fn grow(edit graph: Graph, edit sets: List<Stacks>, picks: [(u8, u8)]) {
  for (first, second) in picks {
    (a, b) = (sets[Int(first) % sets.size], sets[Int(second) % sets.size])
    pushed = graph.push(a, Location { line: sets.size, column: 1 })
    sets.push(graph.union([pushed, b]))
  }
}

test "compacting keeps the older sets and the chosen ones, and their items stay in order" (
  before: List<(u8, u8)>,
  after: List<(u8, u8)>,
  picks: List<u8>,
) {
  var graph = Graph.new(), sets: List<Stacks> = [empty]
  grow(edit graph, edit sets, before)
  (marked, older) = (copy graph, copy sets)
  grow(edit graph, edit sets, after)
  (whole, chosen) = (copy graph, picks.map(pick => sets[Int(pick) % sets.size]))

  kept = graph.compact(marked.mark(), proof_only(marked), chosen)
  expect kept.size == chosen.size
  for index, set in older + kept {
    expect pops(graph, set) == pops(whole, (older + chosen)[index])
    expect_short_walk(graph, set)
  }

  _ = graph.compact(marked.mark(), proof_only(marked), older)
  expect graph.nodes == marked.nodes and graph.forks == marked.forks
}
