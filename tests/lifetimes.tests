import ./helpers { warnings }

expect warnings("create B; A ->> B; destroy B; note over B") == []
expect warnings("A ->> B; destroy B; create B; A ->> B") == []
expect warnings("A ->> B; create B") == ["1:1: B may not have been created yet"]
expect warnings("opt; create B; end; A ->> B") == ["4:1: B may not have been created yet"]
expect warnings("create B; create B") == ["2:1: B may already exist"]

test "a destroyed participant can't receive, send or be destroyed again" {
  step = each("A ->> B", "B ->> A", "B ->> B", "destroy B")
  expect warnings("destroy B; {step}") == ["2:1: B may have been destroyed"]
}

test "a message is flagged after any branch that may have destroyed its receiver" {
  block = each(
    "alt; destroy B; else; ; end",
    "alt; ; else; destroy B; end",
    "opt; opt; destroy B; end; end",
    "par; destroy B; and; ; end",
    "destroy B; loop; create B; destroy B; end",
    "destroy B; ; opt; create B; end",
  )

  expect warnings("{block}; A ->> B") == ["6:1: B may have been destroyed"]
}

test "one alternative doesn't see what another destroys" {
  expect warnings("alt; destroy B; else; A ->> B; end") == []
}

test "a participant that every alternative creates again is safe" {
  expect warnings("destroy B; alt; create B; else; create B; end; A ->> B") == []
}

test "a loop's later rounds see what its earlier ones destroyed" {
  expect warnings("loop; alt; A ->> B; else; destroy B; end; end")
    == ["3:1: B may have been destroyed", "5:1: B may have been destroyed"]

  expect warnings("loop; create B; A ->> B; destroy B; end") == []
  expect warnings("loop; create B; end") == ["2:1: B may already exist"]
}

test "a parallel part may destroy a participant at any time, even if it then creates it again" {
  expect warnings("par; A ->> B; and; destroy B; create B; end; A ->> B")
    == ["2:1: B may have been destroyed"]

  expect warnings("par; A ->> B; destroy B; and; A ->> C; end") == []
}

test "a destroy in a break flags what follows the loop, and one in a stop flags nothing" {
  text = "create W; loop; C ->> W; break ok; destroy W; end; W ->> C; end; C ->> W"
  expect warnings(text) == ["9:1: W may have been destroyed"]
  expect warnings(text.replace("break", "stop")) == []
  expect warnings("break; destroy B; end; A ->> B") == []
}

test "a create that a way skips doesn't count on that way" {
  expect warnings("loop; destroy B; break; end; create B; end; A ->> B")
    == ["7:1: B may have been destroyed"]
}

test "a destroy in a break flags its own loop if an outer loop leads back there" {
  expect warnings("loop; loop; A ->> B; break; destroy B; end; end; end")
    == ["3:1: B may have been destroyed", "5:1: B may have been destroyed"]
}

test "a destroy in a break still flags another parallel part" {
  expect warnings("par; loop; break; destroy B; end; end; and; A ->> B; end")
    == ["8:1: B may have been destroyed"]
}

test "a create in a stop still means that the participant doesn't exist from the start" {
  expect warnings("stop; create B; end; A ->> B") == ["4:1: B may not have been created yet"]
}

fn too_early(lines: [Int]) -> List<Text> {
  lines.map(line => "{line}:1: B may not have been created yet")
}

test "a destroy that can't lead to the first create doesn't hide a use before it" {
  expect warnings("A ->> B; stop; destroy B; end; create B") == too_early([1, 3])
  expect warnings("alt; destroy B; else; create B; end") == too_early([2])
}

test "a participant exists from the start if a destroy can lead to its first create" {
  expect warnings("A ->> B; loop; break; destroy B; end; end; create B")
    == ["7:1: B may already exist"]

  expect warnings("A ->> B; stop; destroy B; end; destroy B; create B; A ->> B") == []
  expect warnings("A ->> B; stop; destroy B; create B; end; A ->> B") == []
}

test "a later round or a parallel part can lead to the first create, but only from above it" {
  expect warnings("A ->> B; loop; alt; destroy B; else; create B; end; end")
    == ["4:1: B may have been destroyed", "6:1: B may already exist"]

  expect warnings("A ->> B; par; destroy B; and; create B; end") == ["5:1: B may already exist"]
  expect warnings("loop; stop; destroy B; end; create B; destroy B; end")
    == too_early([3]) + ["3:1: B may have been destroyed"]
}

test "the way from a destroy to the first create may go through another create" {
  expect warnings("loop; alt; destroy B; else; create B; end; create B; end")
    == ["5:1: B may already exist", "7:1: B may already exist"]
}
