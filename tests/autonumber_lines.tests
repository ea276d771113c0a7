// How an autonumber is read.
import sequence { Autonumber, Location }
import ./helpers { numbers, sketch, verdict }

const expected_number = "expected a whole number from 1 to 1,000,000"

test "the line is a step, with its place and its value" {
  word = each("autonumber", "AutoNumber", "AUTONUMBER")
  (written, value) = each(("1", 1), ("010", 10), ("1000000", 1_000_000), ("0".repeat(40) + "7", 7))
  diagram = sequence.parse("\n  {word}\t{written} ")
  expect diagram.steps == [:autonumber(Autonumber { at: Location { line: 2, column: 3 }, value })]
  expect diagram.participants.is_empty() and diagram.warnings == []
}

test "the word is still a name before an arrow" {
  text = "autonumber ->> B: 20; B ->> autonumber"
  diagram = sketch(text)
  expect diagram.messages().map(message => message.kind) == [:signal, :signal]
  expect numbers(text) == "1 2"
  expect diagram.participants.keys() == ["autonumber", "B"] and diagram.warnings == []
}

test "a bad value is refused where it starts" {
  out_of_range = ["0", "000", "1000001", "99999999999999999999999", "18446744073709551621", "-3"]
  malformed = ["2.1", "5x", "+5", "1_000", "1e3", "1-2", "\"5\"", "٥", "５"]
  for value in out_of_range {
    expect verdict("autonumber {value}") == "1:12: {expected_number}"
  }

  for value in malformed {
    expect verdict("autonumber {value}") == "1:12: {expected_number}"
  }
}

expect sequence.parse("autonumber") fails sequence.ParseError { mistake: :expected_number, .. }
expect verdict("autonumber") == "1:11: {expected_number}"
expect verdict("end; autonumber ten") == "2:12: {expected_number}"
expect verdict("autonumber 0 5") == "1:12: {expected_number}"
expect verdict("autonumber 10 5") == "1:15: expected the end of the line"
expect verdict("autonumber 10 # ten") == "1:15: expected the end of the line"
expect verdict("autonumber 1,000") == "1:13: expected the end of the line"
