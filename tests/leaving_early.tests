// A break and a stop: how they're read and nested, and what the ways that leave by them do. What
// they do to a participant's life is in lifetimes.tests.
import sequence { BlockKind, Message, Warning }
import ./helpers { closings_in, numbers, sketch, verdict, warnings }
import ./scripts

// ---- Reading and nesting

const leaves_par = "a break or a stop can't leave a par, whose other parts would be half done"

test "the words break and stop are names before an arrow" {
  diagram = sketch("break ->> Stop: x; stop ->> break")
  expect diagram.messages().map(message => message.kind) == [:signal, :signal]
  expect diagram.participants.keys() == ["break", "Stop", "stop"] and diagram.warnings == []
}

expect verdict("alt; break; else; end; end") == "3:1: else has to be directly inside an alt"
expect verdict("loop; stop") == "2:1: this stop has no end"
expect verdict("par; loop; stop; end; end; end") == "3:1: {leaves_par}"
expect verdict("loop; par; A ->> B; and; opt; break; end; end; end; end") == "6:1: {leaves_par}"
expect verdict("par; end; stop; par; end; break; end; end") == "accepted"

test "leaving a par is a mistake in nesting" {
  expect verdict("par;   stop; end; end; end") == "2:3: {leaves_par}"
  expect verdict("end; par; stop") == "1:1: there's no block to end"
  expect verdict("par; stop; participant A; actor A") == "4:1: A is already declared differently"
  expect verdict("par; ".repeat(100) + "stop") == "101:1: blocks can't be nested more than 100 deep"
}

test "in any nest of four blocks, the first that would leave a par is refused" {
  kinds = [each(BlockKind.all), each(BlockKind.all), each(BlockKind.all), each(BlockKind.all)]
  text = kinds.map(kind => "{kind.name}; ").join("") + "end; ".repeat(4)
  for inner, kind in kinds {
    for outer in 0..inner {
      is_caught = kind == :break and kinds[outer..inner].has(:loop)
      if kinds[outer] == :par and kind is :break | :stop and not is_caught {
        expect verdict(text) == "{inner + 1}:1: {leaves_par}"
        return
      }
    }
  }

  expect verdict(text) == "accepted"
}

// ---- Calls and activations

const ends_open = "this block may end the conversation with a call or an activation still open"

// Returns each reply's or deactivation's line, with the lines that it closes.
fn pairs(text: Str) -> List<Text> {
  closings_in(sketch(text).steps).map(closing => {
    "{closing.at.line} closes {closing.closed.map(at => "{at.line}").join(" or ")}"
  })
}

fn request(exit: Str) -> Text {
  "Client -> Server: get; activate Server; {exit}; end; Server --> Client: 200; deactivate Server"
}

test "a request that a break or a stop turns away is answered once on each way" {
  text = request("{each("break", "STOP")} no token; Server --> Client: 401; deactivate Server")
  expect warnings(text) == [] and numbers(text) == "1 2.1 3"
  expect pairs(text) == ["4 closes 1", "5 closes 2", "7 closes 1", "8 closes 2"]
}

test "what's open when the conversation ends early is reported, and so is its exit" {
  expect warnings(request("{each("break", "STOP")} no token")) == [
    "1:1: this call from Client to Server may never be answered",
    "2:1: this activation of Server may never end",
    "3:1: {ends_open}",
  ]
}

test "a retry that succeeds leaves its loop by a break" {
  text = "create W; loop; C -> W; break ok; W --> C; destroy W; end; W --> C; end"
  expect warnings(text) == [] and numbers(text) == "1.1 1.2.1 1.3"
  expect pairs(text) == ["5 closes 3", "8 closes 3"]
  expect warnings("{text}; C ->> W") == ["10:1: W may have been destroyed"]
  expect warnings("{text}; C ->> W".replace("break", "stop")) == []
}

test "a loop compares the ways that break, but not those that stop" {
  stopped = "C -> S; loop; S -> W; W --> S; stop ok; S --> C; end; end; S --> C"
  broken = stopped.replace("stop", "break")
  expect pairs(each(stopped, broken)) == ["4 closes 3", "6 closes 1", "9 closes 1"]
  expect warnings(stopped) == []
  expect warnings(broken) == [
    "2:1: the ways through this block leave different calls from C to S open",
    "9:1: there may be no open call from C to S for this reply",
  ]
}

test "a break leaves through the blocks between it and its loop" {
  text = "loop; A -> B; opt; break; end; end; B --> A; end; B --> A"
  expect pairs(text) == ["7 closes 2", "9 closes 2"]
  expect warnings(text) == [
    "1:1: the ways through this block leave different calls from A to B open",
    "9:1: there may be no open call from A to B for this reply",
  ]
}

test "a way leaves by the first end of a break or a stop that it gets to" {
  expect warnings("loop; stop; A -> B; break; end; B --> A; end; end") == [
    "1:1: the ways through this block leave different calls from A to B open",
    "3:1: this call from A to B may never be answered",
  ]
}

test "an alt only compares the ways that get to its own end" {
  text = "A -> B; alt; stop; B --> A; end; else; stop; end; end; B --> A"
  expect warnings(text) == ["1:1: this call from A to B may never be answered", "7:1: {ends_open}"]
  expect numbers(text) == "1 2.1.1.1 3" and pairs(text) == ["4 closes 1", "10 closes 1"]
}

test "a call is reported once, however many ways leave it open" {
  expect warnings("A -> B; stop; end; break; end; loop; stop; end; end")
    == ["1:1: this call from A to B may never be answered"]
      + [2, 4, 7].map(line => "{line}:1: {ends_open}")
}

test "an exit is only at fault for the ways that get to its own end" {
  expect warnings("stop; activate A; break; end; deactivate A; end; stop; end")
    == ["2:1: this activation of A may never end", "3:1: {ends_open}"]
}

// ---- The steps that a way skips

// Returns what's said of the steps outside the lines from `first` to `last`, apart from what's left
// open at the end.
fn said_outside(lines: [Text], first: Int, last: Int) -> (List<Warning>, List<Message>) {
  diagram = sequence.parse(lines.join("\n"))
  (
    diagram.warnings.filter(warning => {
      not first <= warning.at.line <= last
        and warning.concern is not :unanswered_call(_) | :left_active(_)
    }),
    diagram.messages().filter(message => not first <= message.at.line <= last),
  )
}

test "what's in a stop has no effect on any step outside it" {
  set_time_limit(120s)
  acts: List<scripts.Act> = each(
    [:call, :call, :reply, :activate, :deactivate, :destroy],
    [:call, :call, :reply, :create, :destroy, :destroy],
  )

  var count = 0
  for seed in 0..1000 {
    script = scripts.draw(seed, 30, acts, scripts.with_exits)
    for stop in scripts.groups_in(script.items) {
      has_break = scripts.groups_in(stop.branches[0]).any(group => group.shape == :break)

      // Which create is the first goes by the page, and that decides who exists from the start.
      has_create = scripts.actions_in(stop.branches[0]).any(action => action.act == :create)
      if stop.shape != :stop or has_break or has_create { continue }
      lines = script.text.lines().map(line => "{line}")
      emptied: List<Text> =
        List.filled_by(lines.size, i => if stop.line <= i < stop.end - 1 { "" } else { lines[i] })
      expect said_outside(lines, stop.line, stop.end) == said_outside(emptied, stop.line, stop.end)
      count += 1
    }
  }

  expect count > 500
}
