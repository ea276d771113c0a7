// How calls and activations are paired along the ways that leave by a break or a stop.
import ./helpers { closings_in, numbers, sketch, warnings }

const ends_open = "this block may end the conversation with a call or an activation still open"

// Returns each reply's or deactivation's line, with the lines that it closes.
fn pairs(text: Str) -> List<Text> {
  closings_in(sketch(text).steps).map(closing => {
    "{closing.at.line} closes {closing.closed.map(at => "{at.line}").join(" or ")}"
  })
}

fn request(exit: Str) -> Text {
  "Client -> Server: get; activate Server; {exit}; end; Server --> Client: 200; deactivate Server"
}

test "a request that's turned away is answered once on each way" {
  text = request("{each("break", "STOP")} no token; Server --> Client: 401; deactivate Server")
  expect warnings(text) == [] and numbers(text) == "1 2.1 3"
  expect pairs(text) == ["4 closes 1", "5 closes 2", "7 closes 1", "8 closes 2"]
}

test "what's open when the conversation ends early is reported, and so is its exit" {
  expect warnings(request("{each("break", "STOP")} no token")) == [
    "1:1: this call from Client to Server may never be answered",
    "2:1: this activation of Server may never end",
    "3:1: {ends_open}",
  ]
}

test "a retry that succeeds leaves its loop" {
  text = "create W; loop; C -> W; break ok; W --> C; destroy W; end; W --> C; end"
  expect warnings(text) == [] and numbers(text) == "1.1 1.2.1 1.3"
  expect pairs(text) == ["5 closes 3", "8 closes 3"]
  expect warnings("{text}; C ->> W") == ["10:1: W may have been destroyed"]
  expect warnings("{text}; C ->> W".replace("break", "stop")) == []
}

test "a loop compares the ways that break, but not those that stop" {
  stopped = "C -> S; loop; S -> W; W --> S; stop ok; S --> C; end; end; S --> C"
  broken = stopped.replace("stop", "break")
  expect pairs(each(stopped, broken)) == ["4 closes 3", "6 closes 1", "9 closes 1"]
  expect warnings(stopped) == []
  expect warnings(broken) == [
    "2:1: the ways through this block leave different calls from C to S open",
    "9:1: there may be no open call from C to S for this reply",
  ]
}

test "a break leaves through the blocks between it and its loop" {
  text = "loop; A -> B; opt; break; end; end; B --> A; end; B --> A"
  expect pairs(text) == ["7 closes 2", "9 closes 2"]
  expect warnings(text) == [
    "1:1: the ways through this block leave different calls from A to B open",
    "9:1: there may be no open call from A to B for this reply",
  ]
}

test "a way leaves by the first end that it gets to" {
  expect warnings("loop; stop; A -> B; break; end; B --> A; end; end") == [
    "1:1: the ways through this block leave different calls from A to B open",
    "3:1: this call from A to B may never be answered",
  ]
}

test "an alt only compares the ways that get to its own end" {
  text = "A -> B; alt; stop; B --> A; end; else; stop; end; end; B --> A"
  expect warnings(text) == ["1:1: this call from A to B may never be answered", "7:1: {ends_open}"]
  expect numbers(text) == "1 2.1.1.1 3" and pairs(text) == ["4 closes 1", "10 closes 1"]
}

test "a call is reported once, however many ways leave it open" {
  expect warnings("A -> B; stop; end; break; end; loop; stop; end; end")
    == ["1:1: this call from A to B may never be answered"]
      + [2, 4, 7].map(line => "{line}:1: {ends_open}")
}

test "an exit is only at fault for the ways that get to its own end" {
  expect warnings("stop; activate A; break; end; deactivate A; end; stop; end")
    == ["2:1: this activation of A may never end", "3:1: {ends_open}"]
}
