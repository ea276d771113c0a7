// How a break and a stop are read and nested.
import sequence { BlockKind }
import ./helpers { sketch, verdict }

const leaves_par = "a break or a stop can't leave a par, whose other parts would be half done"

test "the words are still names before an arrow" {
  diagram = sketch("break ->> Stop: x; stop ->> break")
  expect diagram.messages().map(message => message.kind) == [:signal, :signal]
  expect diagram.participants.keys() == ["break", "Stop", "stop"] and diagram.warnings == []
}

expect verdict("alt; break; else; end; end") == "3:1: else has to be directly inside an alt"
expect verdict("loop; stop") == "2:1: this stop has no end"
expect verdict("par; loop; stop; end; end; end") == "3:1: {leaves_par}"
expect verdict("loop; par; A ->> B; and; opt; break; end; end; end; end") == "6:1: {leaves_par}"
expect verdict("par; end; stop; par; end; break; end; end") == "accepted"

test "leaving a par is a mistake in nesting" {
  expect verdict("par;   stop; end; end; end") == "2:3: {leaves_par}"
  expect verdict("end; par; stop") == "1:1: there's no block to end"
  expect verdict("par; stop; participant A; actor A") == "4:1: A is already declared differently"
  expect verdict("par; ".repeat(100) + "stop") == "101:1: blocks can't be nested more than 100 deep"
}

test "in any nest of four blocks, the first that would leave a par is refused" {
  kinds = [each(BlockKind.all), each(BlockKind.all), each(BlockKind.all), each(BlockKind.all)]
  text = kinds.map(kind => "{kind.name}; ").join("") + "end; ".repeat(4)
  for inner, kind in kinds {
    for outer in 0..inner {
      is_caught = kind == :break and kinds[outer..inner].has(:loop)
      if kinds[outer] == :par and kind is :break | :stop and not is_caught {
        expect verdict(text) == "{inner + 1}:1: {leaves_par}"
        return
      }
    }
  }

  expect verdict(text) == "accepted"
}
