// Writes out every way through a small diagram, pairs each one with a plain list, and expects the
// package to find just what those ways have between them.
import sequence
import ./helpers { closings_in }
import ./scripts { Action, Group, Item, Script }

// The parallel parts that something is inside, each as its block's line and its own index.
type Parts = List<(Int, Int)>

type Happening = action(Action, Parts) | choice_starts(Int) | choice_ends(Int, Int, Parts)

// `exit` is the block by whose end the way has left, unless it still goes on.
data Way { happenings: List<Happening> = [], exit: Group? = none }

fn way_of(happening: Happening) -> Way { Way { happenings: [happening] } }

fn ways(items: [Item], parts: Parts, rounds: Int) -> List<Way> {
  var found: List<Way> = [Way {}]
  for item in items {
    match item {
      :action(action) => found = each_then_each(found, [way_of(:action(action, parts))])
      :group(group) if group.shape == :par => for index, part in group.branches {
        found = each_then_each(found, ways(part, parts + [(group.line, index)], rounds))
      }
      :group(group) if group.shape is :break | :stop => {
        entered = each_then_each(ways(group.branches[0], parts, rounds), [Way { exit: group }])
        found = each_then_each(found, entered + [Way {}])
      }
      :group(group) => {
        var branches = group.branches, choices = List<Way>()
        if branches.size == 1 { branches.push([]) }
        for index, branch in branches {
          once = ways(branch, parts, rounds)
          whole = if group.shape == :loop { looped(once, rounds) } else { once }
          choices.append(each_then_each(whole, [way_of(:choice_ends(group.line, index, parts))]))
        }

        found = each_then_each(found, [way_of(:choice_starts(group.line))])
        found = each_then_each(found, choices)
      }
    }
  }

  found
}

// A loop that's entered runs `rounds` times in the same way, but its last round may leave early.
fn looped(once: [Way], rounds: Int) -> List<Way> {
  early = once.filter(way => way.exit is not none)
  var found = List<Way>()
  for way in once.filter(each => each.exit is none) {
    start = Way { happenings: List.filled(rounds - 1, way).flat_map(each => each.happenings) }
    found.append(each_then_each([start], if rounds > 1 { early + [way] } else { [way] }))
  }

  (found + early).map(way => if way.exit?.shape == :break {
    Way { ..way, exit: none }
  } else {
    way
  })
}

fn each_then_each(firsts: [Way], seconds: [Way]) -> List<Way> {
  firsts.flat_map(first => {
    if first.exit is not none { return List.filled(1, first) }
    seconds.map(second => Way { ..second, happenings: first.happenings + second.happenings })
  })
}

// A topic is "AB" for the calls from A to B, or "A" for the activations of A.
data Opened { line: Int, topic: Text, parts: Parts }

const topics: List<Text> = ["AB", "BA", "BB", "A", "B"]

// The topics of the calls to or from a participant.
fn links_of(name: Str) -> List<Text> {
  topics.filter(topic => topic.size == 2 and topic.contains(name))
}

fn Opened.is_seen(self, topic: Str, parts: Parts) -> Bool {
  @topic == topic
    and not @parts.any(mine => parts.any(other => mine.0 == other.0 and mine.1 != other.1))
}

data Findings {
  // The line that closes something, and the line that opened it.
  pairs: Set<(Int, Int)> = Set(),
  unmatched: Set<(Int, Text)> = Set(),
  left_open: Set<(Int, Text)> = Set(),
  uneven: Set<(Int, Text)> = Set(),
  // The blocks that end the conversation with something open.
  exits: Set<Int> = Set(),
  // The creates that have a call to or from their participant open.
  creates: Set<(Int, Text)> = Set(),
}

fn expected(items: [Item], rounds: Int) -> Findings {
  var found = Findings {}

  // For each block, topic and state at the block's start, each branch and what it may leave open.
  var left_by = Map<(Int, Text, List<Opened>), Set<(Int, List<Opened>)>>()
  for way in ways(items, [], rounds) {
    var open = List<Opened>(), at_start = Map<Int, List<Opened>>()
    for happening in way.happenings {
      match happening {
        :action(action, parts) => found.follow(action, parts, edit open)
        :choice_starts(line) => at_start[line] = open
        :choice_ends(line, branch, parts) => for topic in topics {
          left = open.filter(each => each.is_seen(topic, parts))
          left_by.get_or_insert((line, topic, at_start[line]), Set()).add((branch, left))
        }
      }
    }

    for each in open { found.left_open.add((each.line, each.topic)) }
    if way.exit is some(exit) and not open.is_empty() { found.exits.add(exit.line) }
  }

  for (line, topic, _), ends in left_by {
    if ends.any(a => ends.any(b => a.0 != b.0 and a.1 != b.1)) { found.uneven.add((line, topic)) }
  }

  found
}

fn topic_of(action: Action) -> Text {
  match action.act {
    :call => action.first + action.second
    :reply => action.second + action.first
    :activate | :deactivate | :destroy => action.first
    :signal | :create => ""
  }
}

fn Findings.follow(edit self, action: Action, parts: Parts, edit open: List<Opened>) {
  topic = topic_of(action)
  match action.act {
    :call | :activate => open.push(Opened { line: action.line, topic, parts })
    :reply | :deactivate => match open.find_last_where(each => each.is_seen(topic, parts)) {
      some(index) => @pairs.add((action.line, open.remove(index).line))
      none => @unmatched.add((action.line, topic))
    }
    :destroy => open.retain(each => not each.is_seen(topic, parts))
    :create => for link in links_of(action.first) {
      if open.any(each => each.is_seen(link, parts)) { @creates.add((action.line, action.first)) }
    }
    :signal => {}
  }
}

fn reported(text: Str) -> Findings {
  diagram = sequence.parse(text)
  var found = Findings {}
  for closing in closings_in(diagram.steps) {
    lines = closing.closed_lines()
    expect lines.is_sorted() and Set.of(lines).size == lines.size
    for line in lines { found.pairs.add((closing.at.line, line)) }
  }

  for warning in diagram.warnings {
    line = warning.at.line
    is_new = match warning.concern {
      :unmatched_reply(link) => found.unmatched.add((line, link.caller + link.callee))
      :unanswered_call(link) => found.left_open.add((line, link.caller + link.callee))
      :uneven_calls(link) => found.uneven.add((line, link.caller + link.callee))
      :not_active(name) => found.unmatched.add((line, name))
      :left_active(name) => found.left_open.add((line, name))
      :uneven_activations(name) => found.uneven.add((line, name))
      :open_at_exit => found.exits.add(line)
      :open_at_create(name) => found.creates.add((line, name))
      :destroyed(_) | :not_created(_) | :already_exists(_) => true
    }

    expect is_new
  }

  found
}

// Even after a tangled par, a line can only close what its own topic opened above it, and not in
// another branch.
fn could_close(script: Script, line: Int, opened_at: Int) -> Bool {
  actions = scripts.actions_in(script.items)
  closer = actions.first_where(action => action.line == line) else return false
  opener = actions.first_where(action => action.line == opened_at) else return false
  opener.act is :call | :activate
    and topic_of(opener) == topic_of(closer)
    and opened_at < line
    and not are_rivals(script.items, line, opened_at)
}

// Whether the two lines are in different branches of one block.
fn are_rivals(items: [Item], a: Int, b: Int) -> Bool {
  items.any(
    item => item is :group(group) and {
      with_a = group.branches.find_where(branch => has_line(branch, a))
      with_b = group.branches.find_where(branch => has_line(branch, b))
      (with_a is not none and with_b is not none and with_a != with_b)
        or group.branches.any(branch => are_rivals(branch, a, b))
    }
  )
}

fn has_line(items: [Item], line: Int) -> Bool {
  scripts.actions_in(items).any(action => action.line == line)
}

// Whether this is the one case in which the package may find more than can happen (README.md): two
// parts of a par use the topic, and what one of them opens and leaves open depends on the way.
fn is_tangled(group: Group, topic: Str) -> Bool {
  users =
    group.branches.count(part => scripts.actions_in(part).any(each => topic_of(each) == topic))
  group.shape == :par and users >= 2 and group.branches.any(part => {
    Set.of(ways(part, [], rounds: 1).map(way => left_open_by(way.happenings, topic))).size > 1
  })
}

fn left_open_by(way: [Happening], topic: Str) -> List<Opened> {
  var found = Findings {}, open = List<Opened>()
  for happening in way {
    if happening is :action(action, parts) { found.follow(action, parts, edit open) }
  }

  open.filter(each => each.topic == topic)
}

// Returns the findings that have to be exact, which are all but those that a tangled par of their
// own topic comes before. A block is judged at its end, and a call that's left open at the text's.
// An exit has every topic, and a create has those of its participant's calls.
fn Findings.exact_part(self, script: Script) -> Findings {
  groups = scripts.groups_in(script.items)
  var exact_until = Map.of(topics, topic => (topic, Int.max_value()))
  for group in groups {
    for topic, edit line in exact_until {
      if is_tangled(group, topic) { line = min(line, group.end) }
    }
  }

  topic_at = Map.of(scripts.actions_in(script.items), action => (action.line, topic_of(action)))
  end_of = Map.of(groups, group => (group.line, group.end))
  Findings {
    pairs: @pairs.filter(((line, _)) => line < exact_until[topic_at[line]]),
    unmatched: @unmatched.filter(((line, topic)) => line < exact_until[topic]),
    left_open: @left_open.filter(((_, topic)) => exact_until[topic] == Int.max_value()),
    uneven: @uneven.filter(((line, topic)) => end_of[line] < exact_until[topic]),
    exits: @exits.filter(line => exact_until.all((_, until) => end_of[line] < until)),
    creates: @creates.filter(
      ((line, name)) => links_of(name).all(link => line < exact_until[link])
    ),
  }
}

fn expect_agreement(script: Script) {
  found = reported(script.text)
  model = expected(script.items, rounds: 1)
  expect found.pairs.all(pair => could_close(script, pair.0, pair.1))
  expect found.pairs.has_all(model.pairs) and found.uneven.has_all(model.uneven)
  expect found.unmatched.has_all(model.unmatched) and found.left_open.has_all(model.left_open)
  expect found.exits.has_all(model.exits) and found.creates.has_all(model.creates)
  expect (script.text, found.exact_part(script)) == (script.text, model.exact_part(script))

  // Only an uneven block can leave a reply with more than one call.
  if found.uneven.is_empty() {
    expect Set.of(found.pairs.map(pair => pair.0)).size == found.pairs.size
  }

  // Following each loop once hides nothing unless a block is reported.
  if found.uneven.is_empty() { expect found == expected(script.items, rounds: 3) }
}

test "pairs and warnings are those of the ways through a diagram" {
  set_time_limit(120s)
  acts: List<scripts.Act> =
    each([:call, :reply], [:call, :reply, :activate, :activate, :deactivate, :destroy])
  for seed in 0..3000 { expect_agreement(scripts.draw(seed, 1 + seed % 14, acts)) }
}

// A free drawing seldom has calls open before a par, choices inside it and replies after it.
test "pairs and warnings are those of the ways through a par that has calls open before it" {
  set_time_limit(120s)
  acts: List<scripts.Act> = each([:call, :reply], [:activate, :activate, :deactivate, :destroy])
  for seed in 0..2000 {
    expect_agreement(scripts.draw_around(:par, seed, 3 + seed % 6, acts, scripts.without_exits))
  }
}

test "pairs and warnings are those of the ways through a diagram with breaks and stops" {
  set_time_limit(120s)
  acts: List<scripts.Act> =
    each([:call, :reply], [:call, :reply, :activate, :activate, :deactivate, :destroy])
  for seed in 0..3000 {
    expect_agreement(scripts.draw(seed, 1 + seed % 12, acts, scripts.with_exits))
  }
}

test "pairs and warnings are those of the ways that leave a loop with calls open before it" {
  set_time_limit(120s)
  shape = each(scripts.Shape.loop, scripts.Shape.par)
  acts: List<scripts.Act> = each([:call, :reply], [:activate, :activate, :deactivate, :destroy])
  for seed in 0..1500 {
    expect_agreement(scripts.draw_around(shape, seed, 3 + seed % 7, acts, scripts.with_exits))
  }
}

test "a create is flagged on just the ways that have one of its calls open" {
  set_time_limit(120s)
  shape = each(scripts.Shape.alt, scripts.Shape.loop, scripts.Shape.par)
  acts: List<scripts.Act> =
    each([:call, :reply, :reply, :create], [:call, :reply, :create, :create, :activate, :destroy])
  for seed in 0..1000 {
    expect_agreement(scripts.draw(seed, 1 + seed % 12, acts, scripts.with_exits))
    expect_agreement(scripts.draw_around(shape, seed, 3 + seed % 7, acts, scripts.with_exits))
  }
}
