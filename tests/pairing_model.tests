// Writes out every way through a small diagram, pairs each one with a plain list, and expects the
// package to find just what those ways have between them.
import sequence { Location, Step }
import ./scripts { Action, Item }

// The parallel parts that something is inside, each as its block's line and its own index.
type Parts = List<(Int, Int)>

type Happening = action(Action, Parts) | choice_starts(Int) | choice_ends(Int, Int, Parts)

// A loop runs no times, or `rounds` times in the same way.
fn ways(items: [Item], parts: Parts, rounds: Int) -> List<List<Happening>> {
  var found: List<List<Happening>> = [[]]
  for item in items {
    match item {
      :action(action) => for edit way in found { way.push(:action(action, parts)) }
      :group(group) if group.shape == :par => for index, part in group.branches {
        found = each_then_each(found, ways(part, parts + [(group.line, index)], rounds))
      }
      :group(group) => {
        var branches = group.branches, choices = List<List<Happening>>()
        if branches.size == 1 { branches.push([]) }
        for index, branch in branches {
          for way in ways(branch, parts, rounds) {
            var whole =
              List.filled(if group.shape == :loop { rounds } else { 1 }, way).flat_map(once => once)
            whole.push(:choice_ends(group.line, index, parts))
            choices.push(whole)
          }
        }

        for edit way in found { way.push(:choice_starts(group.line)) }
        found = each_then_each(found, choices)
      }
    }
  }

  found
}

fn each_then_each(firsts: [List<Happening>], seconds: [List<Happening>]) -> List<List<Happening>> {
  firsts.flat_map(first => seconds.map(second => first + second))
}

// A topic is "AB" for the calls from A to B, or "A" for the activations of A.
data Opened { line: Int, topic: Text, parts: Parts }

const topics: List<Text> = ["AB", "BA", "BB", "A", "B"]

fn Opened.is_seen(self, topic: Str, parts: Parts) -> Bool {
  @topic == topic
    and not @parts.any(mine => parts.any(other => mine.0 == other.0 and mine.1 != other.1))
}

data Findings {
  // The line that closes something, and the line that opened it.
  pairs: Set<(Int, Int)> = Set(),
  unmatched: Set<(Int, Text)> = Set(),
  left_open: Set<(Int, Text)> = Set(),
  uneven: Set<(Int, Text)> = Set(),
}

// Also says whether one of the uneven blocks is in a parallel part.
fn expected(items: [Item], rounds: Int) -> (Findings, Bool) {
  var found = Findings {}, inside_parts = Set<Int>()

  // For each block, topic and state at the block's start, each branch and what it may leave open.
  var left_by = Map<(Int, Text, List<Opened>), Set<(Int, List<Opened>)>>()
  for way in ways(items, [], rounds) {
    var open = List<Opened>(), at_start = Map<Int, List<Opened>>()
    for happening in way {
      match happening {
        :action(action, parts) => found.follow(action, parts, edit open)
        :choice_starts(line) => at_start[line] = open
        :choice_ends(line, branch, parts) => for topic in topics {
          left = open.filter(each => each.is_seen(topic, parts))
          left_by.get_or_insert((line, topic, at_start[line]), Set()).add((branch, left))
          if not parts.is_empty() { inside_parts.add(line) }
        }
      }
    }

    for each in open { found.left_open.add((each.line, each.topic)) }
  }

  for (line, topic, _), ends in left_by {
    if ends.any(a => ends.any(b => a.0 != b.0 and a.1 != b.1)) { found.uneven.add((line, topic)) }
  }

  (found, found.uneven.any(key => inside_parts.has(key.0)))
}

fn Findings.follow(edit self, action: Action, parts: Parts, edit open: List<Opened>) {
  topic: Text = match action.act {
    :call => action.first + action.second
    :reply => action.second + action.first
    else => action.first
  }

  match action.act {
    :call | :activate => open.push(Opened { line: action.line, topic, parts })
    :reply | :deactivate => match open.find_last_where(each => each.is_seen(topic, parts)) {
      some(index) => @pairs.add((action.line, open.remove(index).line))
      none => @unmatched.add((action.line, topic))
    }
    :destroy => open.retain(each => not each.is_seen(topic, parts))
    :signal | :create => {}
  }
}

fn reported(text: Str) -> Findings {
  diagram = sequence.parse(text)
  var found = Findings { pairs: Set.of(pairs_in(diagram.steps)) }
  for warning in diagram.warnings {
    line = warning.at.line
    is_new = match warning.concern {
      :unmatched_reply(link) => found.unmatched.add((line, link.caller + link.callee))
      :unanswered_call(link) => found.left_open.add((line, link.caller + link.callee))
      :uneven_calls(link) => found.uneven.add((line, link.caller + link.callee))
      :not_active(name) => found.unmatched.add((line, name))
      :left_active(name) => found.left_open.add((line, name))
      :uneven_activations(name) => found.uneven.add((line, name))
      :destroyed(_) | :not_created(_) | :already_exists(_) => true
    }

    expect is_new
  }

  found
}

fn pairs_in(steps: [Step]) -> List<(Int, Int)> {
  steps.flat_map(step => {
    closed: List<Location> = match step {
      :message(message) if message.kind is :reply(calls) => calls
      :event(event) if event.kind is :deactivate(activations) => activations
      :block(block) => return block.branches.flat_map(branch => pairs_in(branch.steps))
      else => []
    }

    expect closed.map(at => at.line).is_sorted()
    closed.map(at => (step.at().line, at.line))
  })
}

// Whether the two lines are in different branches of one block.
fn are_rivals(items: [Item], a: Int, b: Int) -> Bool {
  items.any(
    item => item is :group(group) and {
      with_a = group.branches.find_where(branch => has_line(branch, a))
      with_b = group.branches.find_where(branch => has_line(branch, b))
      (with_a is not none and with_b is not none and with_a != with_b)
        or group.branches.any(branch => are_rivals(branch, a, b))
    }
  )
}

fn has_line(items: [Item], line: Int) -> Bool {
  items.any(item => match item {
    :action(action) => action.line == line
    :group(group) => group.branches.any(branch => has_line(branch, line))
  })
}

test "pairs and warnings are those of the ways through a diagram" {
  set_time_limit(120s)
  acts: List<scripts.Act> =
    each([:call, :reply], [:call, :reply, :activate, :activate, :deactivate, :destroy])
  for seed in 0..3000 {
    script = scripts.draw(seed, 1 + seed % 14, acts)
    found = reported(script.text)
    (model, has_uneven_part) = expected(script.items, rounds: 1)
    expect not found.pairs.any(pair => are_rivals(script.items, pair.0, pair.1))

    // With an uneven block in a parallel part, the package may find more than can happen
    // (NOTES.md).
    if has_uneven_part {
      expect found.pairs.has_all(model.pairs) and found.uneven.has_all(model.uneven)
      expect found.unmatched.has_all(model.unmatched) and found.left_open.has_all(model.left_open)
    } else {
      expect (script.text, found) == (script.text, model)
    }

    // Following each loop once hides nothing unless a block is reported.
    if found.uneven.is_empty() { expect found == expected(script.items, rounds: 3).0 }
  }
}
