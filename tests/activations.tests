import sequence { Event }
import ./helpers { sketch, warnings }

test "activations nest, and a deactivation ends the participant's latest" {
  diagram = sketch("activate A; activate A; activate B; deactivate A; deactivate A; deactivate B")
  ended = diagram.steps.filter_map(step => {
    :event(Event { kind: :deactivate([at]), .. }) = step else return none
    at.line
  })

  expect ended == [2, 1, 3] and diagram.warnings == []
}

expect warnings("deactivate A") == ["1:1: A may not be active here"]
expect warnings("activate A") == ["1:1: this activation of A may never end"]
expect warnings("activate A; alt; deactivate A; else; deactivate A; end") == []

test "destroying a participant ends all of its activations" {
  expect warnings("activate A; activate A; destroy A") == []
}

test "a loop that piles up activations is reported" {
  expect warnings("loop; activate A; end; deactivate A") == [
    "1:1: the ways through this block leave different activations of A open",
    "4:1: A may not be active here",
  ]
}
