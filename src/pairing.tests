import ./builder
import ./statements
import ../tests/scripts

// Returns each reply and deactivation, with how many places it lists, in order of their lines.
fn listings(steps: [Step]) -> List<(Location, Int)> {
  var found = List<(Location, Int)>()
  for step in steps {
    match step {
      :message(message) if message.kind is :reply(calls) => found.push((message.at, calls.size))
      :event(event) if event.kind is :deactivate(places) => found.push((event.at, places.size))
      :block(block) => for branch in block.branches { found.append(listings(branch.steps)) }
      else => {}
    }
  }

  found.sorted_by(((at, _)) => at.line)
}

fn paired(text: Str, limit: Size) -> List<Step> {
  var steps = builder.build(statements.read_all(text)).steps
  _ = pair_steps(edit steps, limit)
  steps
}

test "the first line that takes the sum past a limit is refused, and a limit changes nothing else" {
  set_time_limit(120s)
  acts: List<scripts.Act> = [:call, :call, :reply, :activate, :activate, :deactivate]
  var refusals = 0
  for seed in 0..300 {
    text = scripts.draw(seed, 40, acts).text
    steps = paired(text, 1_000_000)
    var sum = 0
    for (at, count) in listings(steps) {
      for _ in 1..count {
        expect paired(text, sum) fails ParseError { at, mistake: :too_many_places }
        sum += 1
        refusals += 1
      }
    }

    expect paired(text, sum) == steps
  }

  expect refusals > 300
}
