// A call dies with the participant that made it or took it, so a create mustn't find one open.
import sequence
import ./helpers { answered, warnings }
import ./runs { leads_to, lines_with }
import ./scripts

fn still_open(line: Int, name: Str) -> Text {
  "{line}:1: a call to or from {name} may still be open when it's created"
}

fn job(restarted: Str) -> Text {
  "Client -> Worker: job; destroy {restarted}; create {restarted}; Worker --> Client: done"
}

test "restarting either end of an open call is flagged, and the reply still answers the call" {
  name = each("Worker", "Client")
  expect warnings(job(name)) == [still_open(3, name)] and answered(job(name)) == ["job"]
}

expect warnings(job("Log")) == []
expect warnings("loop; create W; C -> W; W --> C; destroy W; end") == []

test "a create gets one warning, however many calls are open" {
  expect warnings("A -> B; B -> C; opt; destroy B; create B; end; C --> B; B --> A")
    == [still_open(5, "B")]
}

test "a create is only flagged for the calls that are open on a way that leads to it" {
  expect warnings(
    "A -> B; alt; B --> A; destroy B; create B; else; destroy B; create B; B --> A; end"
  ) == [still_open(8, "B")]

  expect warnings("A -> B; stop; B --> A; destroy B; create B; end; B --> A") == []
}

test "a create in a parallel part is flagged for a call from before the par" {
  expect warnings("A -> B; par; destroy B; create B; and; C ->> D; end; B --> A")
    == [still_open(4, "B")]
}

test "a create is flagged for an open call even if no destroy came first" {
  expect warnings("A -> B; create B; B --> A")
    == ["1:1: B may not have been created yet", still_open(2, "B")]
}

test "each create is flagged for an open call, and ahead of its participant already existing" {
  text = "A -> B: x; destroy B; create B; create B; B --> A"
  expect warnings(text) == [still_open(3, "B"), still_open(4, "B"), "4:1: B may already exist"]
  expect answered(text) == ["x"]
}

test "a restart during a call to oneself is flagged once, under the full name" {
  expect warnings(`participant "Job Runner" as J; J -> J; destroy J; create J; J --> J`)
    == [still_open(4, "Job Runner")]
}

test "an open activation doesn't flag a create" {
  expect warnings("activate B; create B; deactivate B") == ["1:1: B may not have been created yet"]
}

test "a create in a par is only flagged for a call that the parts above it haven't answered" {
  expect warnings("A -> B; par; B --> A; and; destroy B; create B; end")
    == ["3:1: B may have been destroyed"]

  expect warnings("A -> B; par; destroy B; create B; and; B --> A; end")
    == [still_open(4, "B"), "6:1: B may have been destroyed"]
}

test "with no warnings, no reply answers a call if either end was destroyed in between" {
  set_time_limit(120s)
  var count = 0
  for seed in 0..20_000 {
    script = scripts.draw_settled(seed, 2 + seed % 9)
    diagram = sequence.parse(script.text)
    if not diagram.warnings.is_empty() { continue }
    for reply in diagram.messages() {
      :reply(calls) = reply.kind else continue
      destroys = [reply.sender, reply.receiver].flat_map(name => lines_with(script, :destroy, name))
      is_late = leads_to(script, reply.at.line, destroys, cures: calls.map(call => call.line))
      expect (script.text, is_late) == (script.text, false)
      if not destroys.is_empty() { count += 1 }
    }
  }

  expect count > 500
}
