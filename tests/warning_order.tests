// The order of the warnings that share a line.
import ./helpers { warnings }

test "a message is warned of for its call, then for its sender, then for its receiver" {
  expect warnings("destroy B; destroy A; B <- A") == [
    "3:1: this call from A to B may never be answered",
    "3:1: A may have been destroyed",
    "3:1: B may have been destroyed",
  ]
}

test "an uneven block's warnings are in the order in which it opens things" {
  expect warnings("opt; activate B; A -> C; A -> B; end") == [
    "1:1: the ways through this block leave different activations of B open",
    "1:1: the ways through this block leave different calls from A to C open",
    "1:1: the ways through this block leave different calls from A to B open",
    "2:1: this activation of B may never end",
    "3:1: this call from A to C may never be answered",
    "4:1: this call from A to B may never be answered",
  ]
}
