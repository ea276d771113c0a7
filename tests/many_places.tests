// A reply lists a call for each way that leads to it, so the places that a text lists are limited.
import sequence
import ./helpers { verdict }

const too_many = "replies and deactivations can't list more than 10,000,000 places in all, beyond the first of each"

fn alternatives(line: Str, count: Int) -> Text {
  "alt\n" + List.filled(count, "{line}\n").join("else\n") + "end\n"
}

// Each reply lists 1,000 places beyond its first.
fn with_replies(count: Int) -> Text {
  alternatives("A -> B", 1001) + alternatives("B --> A", count)
}

test "a text may list 10,000,000 extra places" {
  set_time_limit(120s)
  diagram = sequence.parse(with_replies(10_000))
  [_, :block(replies)] = diagram.steps else panic("expected two blocks")
  expect replies.end.line == 22_004 and replies.branches.size == 10_000
  for branch in replies.branches {
    expect branch.steps is [:message(reply)] and reply.kind is :reply(calls) and calls.size == 1001
  }

  expect diagram.warnings.map(warning => "{warning}")
    == ["1:1: the ways through this block leave different calls from A to B open"]
}

test "the reply that takes the extra places past 10,000,000 is refused" {
  set_time_limit(120s)
  expect verdict(with_replies(10_001)) == "22005:1: {too_many}"
}

test "deactivations count toward the limit on places, and any other mistake comes first" {
  set_time_limit(120s)
  text = with_replies(10_000) + "alt\nactivate C\nelse\nactivate C\nend\ndeactivate C\n"
  expect verdict(text) == "22010:1: {too_many}"
  expect verdict(text + "end") == "22011:1: there's no block to end"
  expect verdict(text + "autonumber 3\nA ->> B")
    == "22011:1: numbers have to rise, and this branch has already reached 3"
}
