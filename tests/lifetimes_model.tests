// Runs small diagrams one action at a time, in every order and with any number of rounds, and
// expects a warning for exactly what goes wrong in some run.
import sequence
import ./scripts { Action, Group, Item, Script }

type Life = unborn | alive | dead

data State { todo: List<Item>, lives: List<Life> }

const cast: List<Text> = ["A", "B"]

// Returns each thing that could happen next, which may be just a choice, and what's left after it.
fn moves(todo: [Item]) -> List<(Action?, List<Item>)> {
  [item, ..] = todo else return []
  rest = copy todo[1..]
  group = match item {
    :action(action) => return [(action, rest)]
    :group(group) => group
  }

  var found = List<(Action?, List<Item>)>()
  match group.shape {
    :alt | :opt => {
      for branch in group.branches { found.push((none, branch + rest)) }
      if group.branches.size == 1 { found.push((none, rest)) }
    }
    :loop => found = [(none, rest), (none, group.branches[0] + todo)]

    // With no branches left, it stands for its own end.
    :break | :stop if group.branches.is_empty() => found = [(none, left_after(group, rest))]
    :break | :stop => {
      end = List.filled(1, Item.group(Group { ..group, branches: [] }))
      found = [(none, rest), (none, group.branches[0] + end + rest)]
    }
    :par => {
      for index, part in group.branches {
        for (action, left) in moves(part) {
          var after = group
          after.branches[index] = left
          found.push((action, List.filled(1, Item.group(after)) + rest))
        }
      }

      if found.is_empty() { found.push((none, rest)) }
    }
  }

  found
}

// A loop stays in what's left to do while its rounds run.
fn left_after(exit: Group, rest: [Item]) -> List<Item> {
  if exit.shape == :stop { return [] }
  around = rest.find_where(item => {
    item is :group(group) and group.shape == :loop and group.line < exit.line < group.end
  })

  if around is some(index) { copy rest[index + 1..] } else { [] }
}

// Whether some run gets to `goal` after one of the `causes`, with none of the `cures` in between.
// They're all lines.
fn leads_to(script: Script, goal: Int, causes: [Int], cures: [Int] = []) -> Bool {
  var states = Set.of([(script.items, false)]), next = 0
  while next < states.size {
    (before, is_caused) = copy states.key_at(next)
    next += 1
    for (move, todo) in moves(before) {
      line = move?.line else 0
      if is_caused and line == goal { return true }
      states.add((todo, causes.has(line) or (is_caused and not cures.has(line))))
    }
  }

  false
}

fn lines_with(script: Script, act: scripts.Act, name: Str) -> List<Int> {
  scripts.actions_in(script.items)
    .filter(action => action.act == act and action.first == name)
    .map(each => each.line)
}

fn first_life(script: Script, name: Str) -> Life {
  [create, ..] = lines_with(script, :create, name) else return :alive
  destroys = lines_with(script, :destroy, name).filter(line => line < create)
  if not destroys.is_empty() and leads_to(script, create, destroys) { :alive } else { :unborn }
}

fn faults_in_any_run(script: Script) -> Set<(Int, Text, Life)> {
  var faults = Set<(Int, Text, Life)>()
  var states =
    Set.of([State { todo: script.items, lives: cast.map(name => first_life(script, name)) }])
  var next = 0
  while next < states.size {
    state = copy states.key_at(next)
    next += 1
    for (move, todo) in moves(state.todo) {
      var lives = state.lives
      if move is some(action) {
        for index, name in cast {
          is_receiver = name == action.second and action.act is :call | :reply | :signal
          if name != action.first and not is_receiver { continue }
          if (lives[index] == :alive) == (action.act == :create) {
            faults.add((action.line, name, lives[index]))
          }

          if action.act == :create { lives[index] = :alive }
          if action.act == :destroy { lives[index] = :dead }
        }
      }

      states.add(State { todo, lives })
    }
  }

  faults
}

fn reported(text: Str) -> List<(Int, Text, Life)> {
  sequence.parse(text).warnings.filter_map(warning => match warning.concern {
    :not_created(name) => (warning.at.line, name, Life.unborn)
    :already_exists(name) => (warning.at.line, name, Life.alive)
    :destroyed(name) => (warning.at.line, name, Life.dead)
    else => none
  })
}

fn expect_agreement(script: Script) {
  found = reported(script.text)
  expect (script.text, Set.of(found)) == (script.text, faults_in_any_run(script))
  expect Set.of(found).size == found.size
}

test "the warnings about lifetimes are the faults of the runs, once each" {
  set_time_limit(120s)
  acts: List<scripts.Act> = each(
    [:signal, :signal, :create, :create, :destroy, :activate],
    [:call, :reply, :create, :create, :destroy, :deactivate],
  )

  for seed in 0..3000 { expect_agreement(scripts.draw(seed, 1 + seed % 10, acts)) }
}

test "the same holds when ways leave early" {
  set_time_limit(120s)
  acts: List<scripts.Act> = [:create, :destroy, :signal]
  for seed in 0..3000 {
    expect_agreement(scripts.draw(seed, 1 + seed % 12, acts, scripts.with_exits))
    expect_agreement(scripts.draw_around(:loop, seed, 3 + seed % 10, acts, scripts.with_exits))
  }
}

// A free drawing seldom has several blocks between a destroy and the first create.
test "and when creates are rare" {
  set_time_limit(120s)
  acts: List<scripts.Act> = [:signal, :signal, :destroy, :destroy, :create]
  shape = each(scripts.Shape.alt, scripts.Shape.loop, scripts.Shape.par, scripts.Shape.stop)
  for seed in 0..1500 {
    expect_agreement(scripts.draw_around(shape, seed, 3 + seed % 8, acts, scripts.with_exits))
  }
}

test "with no warnings, no reply answers a call if either end was destroyed in between" {
  set_time_limit(120s)
  var count = 0
  for seed in 0..20_000 {
    script = scripts.draw_settled(seed, 2 + seed % 9)
    diagram = sequence.parse(script.text)
    if not diagram.warnings.is_empty() { continue }
    for reply in diagram.messages() {
      :reply(calls) = reply.kind else continue
      destroys = [reply.sender, reply.receiver].flat_map(name => lines_with(script, :destroy, name))
      is_late = leads_to(script, reply.at.line, destroys, cures: calls.map(call => call.line))
      expect (script.text, is_late) == (script.text, false)
      if not destroys.is_empty() { count += 1 }
    }
  }

  expect count > 500
}
