import ./builder
import ./statements
import ../tests/helpers { Closing, closings_in }
import ../tests/scripts

fn paired(text: Str, limit: Size) -> List<Step> {
  var steps = builder.build(statements.read_all(text)).steps
  _ = pair_steps(edit steps, limit)
  steps
}

test "a limit on places refuses the first line that goes past it, and changes nothing else" {
  set_time_limit(120s)
  acts: List<scripts.Act> = [:call, :call, :reply, :activate, :activate, :deactivate]
  shapes = each(scripts.without_exits, scripts.with_exits)
  var refusals = 0
  for seed in 0..300 {
    text = scripts.draw(seed, 40, acts, shapes).text
    steps = paired(text, 1_000_000)
    var sum = 0
    for Closing { at, closed } in closings_in(steps) {
      for _ in 1..closed.size {
        expect paired(text, sum) fails ParseError { at, mistake: :too_many_places }
        sum += 1
        refusals += 1
      }
    }

    expect paired(text, sum) == steps
  }

  expect refusals > 300
}

fn followed(text: Str) -> Pairing {
  var steps = builder.build(statements.read_all(text)).steps
  var pairing = Pairing { spare_places: 1_000_000 }
  _ = pairing.follow_branch(edit steps)
  pairing
}

// Returns the size of the graph that pairs a text, and the extra places that the text lists.
fn nodes_and_places(text: Str) -> (Int, Int) {
  pairing = followed(text)
  (stacks.node_count(pairing.graph), 1_000_000 - pairing.spare_places)
}

// Each of these pars has to put what's open inside it on top of another call.
fn inside_pars(text: Str, depth: Int) -> Text {
  "par\nA -> B\nand\n".repeat(depth) + text + "\nend".repeat(depth)
}

// Leaves an irregular set of calls on top. Each of 216 ways then answers a different number of them
// and makes a new one, so that 216 large sets stay in use.
fn shifted_sets() -> Text {
  var start = "A -> B\n".repeat(400), choices = "A -> B\n"
  for count in [97, 47, 23, 11, 5] { start.add("opt\n" + "B --> A\n".repeat(count) + "end\n") }
  for count in [1, 6, 36] {
    choice = "alt\n{choices}else\n" + "B --> A\n".repeat(count)
    choices = choice.repeat(5) + choices + "end\n".repeat(5)
  }

  start + choices
}

test "nested pars don't multiply the memory that the places take" {
  set_time_limit(120s)
  (once, _) = nodes_and_places(inside_pars(shifted_sets(), 1))
  (nested, _) = nodes_and_places(inside_pars(shifted_sets(), each(80..=85)))
  expect nested < 5 * once
}

// Returns one of the scripts 100 times over, in turn or as the branches of a block.
fn repeated(seed: Int, acts: [scripts.Act]) -> Text {
  copies = List.filled(100, scripts.draw(seed, 1 + seed % 5, acts).text)
  match seed % 4 {
    0 => "alt\n{copies.join("\nelse\n")}\nend"
    1 => "par\n{copies.join("\nand\n")}\nend"
    else => copies.join("\n")
  }
}

// A change to a set adds a path to a trie, so a line may take several nodes.
test "however a text repeats and nests, its graph only grows with its lines and its places" {
  set_time_limit(120s)
  acts: List<scripts.Act> =
    each([:call, :call, :reply], [:activate, :activate, :deactivate, :destroy])
  for seed in 0..100 {
    var text = repeated(seed, acts) + "\n" + repeated(seed + 101, acts)
    rival = scripts.draw(seed + 200, 2, acts).text
    for level in 0..90 {
      text = match (seed + level) % 8 {
        0 => "alt\n{rival}\nelse\n{text}\nend"
        1 => "loop\n{text}\n{rival}\nend"
        2 | 3 => "par\n{text}\nand\n{rival}\nend"
        else => "par\n{rival}\nand\n{text}\nend"
      }
    }

    (nodes, places) = nodes_and_places(text)
    expect nodes < 10 * (text.lines().size + places)
  }
}

test "however many callees and exits a text has, what they keep only grows with its lines" {
  set_time_limit(120s)
  around: scripts.Shape = each(:opt, :loop, :par)
  shapes: List<scripts.Shape> = [:alt, :opt, :loop, :break, :stop]
  for seed in 0..100 {
    script = scripts.draw(seed, 2 + seed % 7, [:call, :call, :reply], shapes).text
    copies = List.filled_by(100, n => script.replace("B", "B{n % (1 + seed)}")).join("\n")
    text = match around {
      :opt | :loop => "{around.name}\n{copies}\nend"
      else => "par\nA -> B0\nand\nloop\n{copies.replace("stop", "break")}\nend\nend"
    }

    pairing = followed(text)
    Watchers { breaks, stops, .. } = pairing.watchers
    kept = (breaks.ends.values() + stops.ends.values()).sum(ends => ends.size)
    places = 1_000_000 - pairing.spare_places
    expect kept < 2 * text.lines().size
    expect stacks.node_count(pairing.graph) < 10 * (text.lines().size + places)
  }
}
