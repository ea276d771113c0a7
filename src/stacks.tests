// Each change makes a new set from earlier ones, which its numbers pick.
type Change = push(u8) | pop(u8) | union(u8, u8)

// A set in the graph, and the same set with each stack written out as its items' lines.
data Both { stacks: Stacks, listed: Set<List<Int>> }

fn lines(items: [Location]) -> Set<Int> { Set.of(items.map(item => item.line)) }

test "a graph behaves like sets of plain lists" (changes: List<Change>) {
  var graph = Graph.new()
  var sets: List<Both> = [Both { stacks: empty, listed: Set.of([List<Int>()]) }]
  for line, change in changes {
    made = match change {
      :push(pick) => {
        both = sets[Int(pick) % sets.size]
        Both {
          stacks: graph.push(both.stacks, Location { line, column: 1 }),
          listed: Set.of(both.listed.map(stack => stack + [line])),
        }
      }
      :pop(pick) => {
        both = sets[Int(pick) % sets.size]
        popped = graph.pop(both.stacks)
        expect lines(popped.items) == Set.of(both.listed.filter_map(stack => stack.last()))
        expect popped.may_be_empty == both.listed.any(stack => stack.is_empty())
        Both {
          stacks: popped.rest,
          listed: Set.of(both.listed.map(stack => copy stack[..max(stack.size - 1, 0)])),
        }
      }
      :union(first, second) => {
        (a, b) = (sets[Int(first) % sets.size], sets[Int(second) % sets.size])
        Both { stacks: graph.union([a.stacks, b.stacks]), listed: a.listed.union(b.listed) }
      }
    }

    expect lines(graph.items(made.stacks)) == Set.of(made.listed.keys().flat_map(stack => stack))
    expect (made.stacks == empty) == made.listed.all(stack => stack.is_empty())
    sets.push(made)
  }
}

test "the items above a mark can be lifted off, and put on another base" {
  var graph = Graph.new()
  first = graph.push(empty, Location { line: 1, column: 1 })
  mark = graph.mark()
  second = graph.push(first, Location { line: 2, column: 1 })
  either = graph.union([first, second])
  expect graph.below(either, mark) == first

  moved = graph.restack(either, mark, empty)
  popped = graph.pop(moved)
  expect lines(popped.items) == Set.of([2]) and popped.may_be_empty and popped.rest == empty
}

test "a mark tells new items from old ones" {
  var graph = Graph.new()
  before = graph.push(empty, Location { line: 1, column: 1 })
  mark = graph.mark()
  after = graph.push(before, Location { line: 2, column: 1 })
  (with_new, without_new) = (graph.union([empty, after]), graph.union([empty, before]))
  expect graph.has_items_since(with_new, mark) and not graph.has_items_since(without_new, mark)
}
