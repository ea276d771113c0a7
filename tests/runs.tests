// A slow model that runs a script one action at a time, in every order of parallel parts and with
// any number of rounds. Nothing here uses the package.
import ./scripts { Action, Group, Item, Script }

// Returns each thing that could happen next, which may be just a choice, and what's left after it.
pub fn moves(todo: [Item]) -> List<(Action?, List<Item>)> {
  [item, ..] = todo else return []
  rest = copy todo[1..]
  group = match item {
    :action(action) => return [(action, rest)]
    :group(group) => group
  }

  var found = List<(Action?, List<Item>)>()
  match group.shape {
    :alt | :opt => {
      for branch in group.branches { found.push((none, branch + rest)) }
      if group.branches.size == 1 { found.push((none, rest)) }
    }
    :loop => found = [(none, rest), (none, group.branches[0] + todo)]

    // With no branches left, it stands for its own end.
    :break | :stop if group.branches.is_empty() => found = [(none, left_after(group, rest))]
    :break | :stop => {
      end = List.filled(1, Item.group(Group { ..group, branches: [] }))
      found = [(none, rest), (none, group.branches[0] + end + rest)]
    }
    :par => {
      for index, part in group.branches {
        for (action, left) in moves(part) {
          var after = group
          after.branches[index] = left
          found.push((action, List.filled(1, Item.group(after)) + rest))
        }
      }

      if found.is_empty() { found.push((none, rest)) }
    }
  }

  found
}

// A loop stays in what's left to do while its rounds run.
fn left_after(exit: Group, rest: [Item]) -> List<Item> {
  if exit.shape == :stop { return [] }
  around = rest.find_where(item => {
    item is :group(group) and group.shape == :loop and group.line < exit.line < group.end
  })

  if around is some(index) { copy rest[index + 1..] } else { [] }
}

// Whether some run gets to `goal` after one of the `causes`, with none of the `cures` in between.
// They're all lines.
pub fn leads_to(script: Script, goal: Int, causes: [Int], cures: [Int] = []) -> Bool {
  var states = Set.of([(script.items, false)]), next = 0
  while next < states.size {
    (before, is_caused) = copy states.key_at(next)
    next += 1
    for (move, todo) in moves(before) {
      line = move?.line else 0
      if is_caused and line == goal { return true }
      states.add((todo, causes.has(line) or (is_caused and not cures.has(line))))
    }
  }

  false
}

pub fn lines_with(script: Script, act: scripts.Act, name: Str) -> List<Int> {
  scripts.actions_in(script.items)
    .filter(action => action.act == act and action.first == name)
    .map(each => each.line)
}
