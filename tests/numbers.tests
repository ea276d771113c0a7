import sequence

test "a block adds a level to its messages' numbers, and an alt or a par adds one for the branch" {
  diagram = sequence.parse("""
    A -> B: 1
    note over A: takes no number
    activate B
    alt
      B ->> C: 2.1.1
      loop
        B ->> C: 2.1.2.1
        B ->> C: 2.1.2.2
      end
    else
    else
      par
        B ->> C: 2.3.1.1.1
      and
        B ->> C: 2.3.1.2.1
      end
    end
    opt
      B ->> C: 3.1
    end
    B --> A: 4
    """)

  expect diagram.messages().size == 8
  for message in diagram.messages() { expect "{message.number}" == message.text }
}

test "blocks and branches have numbers too" {
  [_, :block(block)] = sequence.parse("A -> B\nalt\nelse\nend").steps else panic("expected a block")
  expect "{block.number}" == "2"
  expect block.branches.map(branch => "{branch.number}") == ["2.1", "2.2"]
}

test "numbers compare part by part, so 9.1 comes before 10" {
  messages = sequence.parse("A -> B\n".repeat(8) + "opt\nA -> B\nend\nA -> B").messages()
  expect "{messages[8].number} {messages[9].number}" == "9.1 10"
  expect messages[8].number < messages[9].number
}
