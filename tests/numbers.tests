// How messages and blocks are numbered. numbers_model.tests tries the same rules on random
// diagrams.
import sequence { Autonumber, BlockKind, Location }
import ./helpers { numbers, sketch, verdict, warnings }

// ---- Numbers follow the blocks

test "a block adds a level to its messages' numbers, and an alt or a par adds one for the branch" {
  diagram = sequence.parse("""
    A -> B: 1
    note over A: takes no number
    activate B
    alt
      B ->> C: 2.1.1
      loop
        B ->> C: 2.1.2.1
        B ->> C: 2.1.2.2
      end
    else
    else
      par
        B ->> C: 2.3.1.1.1
      and
        B ->> C: 2.3.1.2.1
      end
    end
    opt
      B ->> C: 3.1
    end
    B --> A: 4
    """)

  expect diagram.messages().size == 8
  for message in diagram.messages() { expect "{message.number}" == message.text }
}

test "blocks and their branches have numbers" {
  [_, :block(block)] = sequence.parse("A -> B\nalt\nelse\nend").steps else panic("expected a block")
  expect "{block.number}" == "2"
  expect block.branches.map(branch => "{branch.number}") == ["2.1", "2.2"]
}

test "numbers compare part by part, so 9.1 comes before 10" {
  messages = sequence.parse("A -> B\n".repeat(8) + "opt\nA -> B\nend\nA -> B").messages()
  expect "{messages[8].number} {messages[9].number}" == "9.1 10"
  expect messages[8].number < messages[9].number
}

test "a break or a stop has one branch and a label, and is numbered like an opt" {
  (word, kind) = each(("break", BlockKind.break), ("STOP", BlockKind.stop))
  text = "A ->> B; {word} no token; B ->> A; end; B ->> A"
  expect sketch(text).steps is [_, :block(block), _]
    and block.kind == kind
    and block.branches.map(branch => branch.label) == ["no token"]

  expect numbers(text) == "1 2.1 3"
}

// ---- Reading an autonumber

const expected_number = "expected a whole number from 1 to 1,000,000"

test "an autonumber is a step, with its place and its value" {
  word = each("autonumber", "AutoNumber", "AUTONUMBER")
  (written, value) = each(("1", 1), ("010", 10), ("1000000", 1_000_000), ("0".repeat(40) + "7", 7))
  diagram = sequence.parse("\n  {word}\t{written} ")
  expect diagram.steps == [:autonumber(Autonumber { at: Location { line: 2, column: 3 }, value })]
  expect diagram.participants.is_empty() and diagram.warnings == []
}

test "the word autonumber is a name before an arrow" {
  text = "autonumber ->> B: 20; B ->> autonumber"
  diagram = sketch(text)
  expect diagram.messages().map(message => message.kind) == [:signal, :signal]
  expect numbers(text) == "1 2"
  expect diagram.participants.keys() == ["autonumber", "B"] and diagram.warnings == []
}

test "an autonumber's bad value is refused where it starts" {
  out_of_range = ["0", "000", "1000001", "99999999999999999999999", "18446744073709551621", "-3"]
  malformed = ["2.1", "5x", "+5", "1_000", "1e3", "1-2", "\"5\"", "٥", "５"]
  for value in out_of_range {
    expect verdict("autonumber {value}") == "1:12: {expected_number}"
  }

  for value in malformed {
    expect verdict("autonumber {value}") == "1:12: {expected_number}"
  }
}

expect sequence.parse("autonumber") fails sequence.ParseError { mistake: :expected_number, .. }
expect verdict("autonumber") == "1:11: {expected_number}"
expect verdict("end; autonumber ten") == "2:12: {expected_number}"
expect verdict("autonumber 0 5") == "1:12: {expected_number}"
expect verdict("autonumber 10 5") == "1:15: expected the end of the line"
expect verdict("autonumber 10 # ten") == "1:15: expected the end of the line"
expect verdict("autonumber 1,000") == "1:13: expected the end of the line"

// ---- What an autonumber does

fn line(number: Int) -> Location { Location { line: number, column: 1 } }

test "the next message takes an autonumber's value, and the others count on" {
  text = "autonumber 20; A -> B; B --> A"
  expect numbers(text) == "20 21" and warnings(text) == []
  expect sketch(text).steps is [first, _, :message(reply)]
    and first == :autonumber(Autonumber { at: line(1), value: 20 })
    and reply.kind == :reply([line(2)])
}

test "notes and events leave an autonumber's value for a block" {
  text = "A -> B; AutoNumber 010; note over A: hi; activate B; opt; B ->> C; end; "
    + "deactivate B; B --> A"
  expect numbers(text) == "1 10.1 11" and warnings(text) == []
  expect sketch(text).steps is [_, _, _, _, :block(block), _, :message(reply)]
    and "{block.number}" == "10"
    and reply.kind == :reply([line(1)])
}

test "an autonumber in a block sets the last part of the number until its branch ends" {
  text = "A ->> B; alt; A ->> B; autonumber 5; A ->> B; loop; A ->> B; end; else; A ->> B; end; "
    + "A ->> B"
  expect numbers(text) == "1 2.1.1 2.1.5 2.1.6.1 2.2.1 3" and warnings(text) == []
}

test "the last of several autonumbers counts, and one with nothing after it changes nothing" {
  text = "autonumber 50; autonumber 7; A ->> B; opt; autonumber 30; end; A ->> B; autonumber 90"
  expect numbers(text) == "7 9" and warnings(text) == []
  expect sketch(text).steps is [:autonumber(a), :autonumber(b), _, :block(block), _, :autonumber(d)]
    and block.branches[0].steps is [:autonumber(c)]
    and [a.value, b.value, c.value, d.value] == [50, 7, 30, 90]
}

test "counting goes on past 1,000,000, and an autonumber in a stop doesn't hide an open call" {
  text = "A -> B; stop; autonumber 40; B ->> A; end; autonumber 1000000; B --> A; A ->> B"
  expect numbers(text) == "1 2.40 1000000 1000001"
  expect warnings(text) == [
    "1:1: this call from A to B may never be answered",
    "2:1: this block may end the conversation with a call or an activation still open",
  ]
}

// ---- An autonumber that goes back

const goes_back = "numbers have to rise, and this branch has already reached"

test "an autonumber that would repeat a number, or make the numbers fall, is refused" {
  expect verdict("A ->> B; A ->> B; autonumber 2; A ->> B") == "3:1: {goes_back} 2"
  expect verdict("autonumber 20; A ->> B;   autonumber 10; A ->> B") == "3:3: {goes_back} 20"
  expect verdict("A ->> B; autonumber 9; autonumber 1; A ->> B") == "3:1: {goes_back} 1"
  expect verdict("par; and; A ->> B; autonumber 1; A ->> B; end") == "4:1: {goes_back} 1"
  expect verdict("autonumber 1000000; A ->> B; A ->> B; autonumber 1000000; A ->> B")
    == "4:1: {goes_back} 1000001"
}

test "an autonumber can't go back to or from a block's number" {
  expect verdict("A ->> B; autonumber 1; opt; A ->> B; end") == "2:1: {goes_back} 1"
  expect verdict("opt; end; autonumber 1; A ->> B") == "3:1: {goes_back} 1"
}

test "a low autonumber is accepted if the numbers still rise" {
  expect numbers("autonumber 1; A ->> B; autonumber 2; A ->> B") == "1 2"
  expect numbers("A ->> B; autonumber 1; autonumber 5; A ->> B") == "1 5"
  expect numbers("A ->> B; autonumber 1; note over A") == "1"
  expect numbers("autonumber 9; alt; autonumber 5; A ->> B; else; autonumber 1; A ->> B; end")
    == "9.1.5 9.2.1"
}

test "the first autonumber that goes back is refused, unless there's a mistake in nesting" {
  text = "A ->> B; autonumber 1; opt; A ->> B; autonumber 1; A ->> B; end"
  expect verdict(text) == "2:1: {goes_back} 1"
  expect verdict(text + "; end") == "8:1: there's no block to end"
}
