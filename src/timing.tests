import ./helpers { drums_of }
import ./layout { ByKind, Layout }
import ./order { Order }

test "with power to spare, the longest journey sets the time" {
  effort = change_effort(drums_of(10), [0, 3, 5], [2, 2, 5], each(2, 3, Int.max_value()))
  expect effort == Effort { ticks: 9, flaps: 11 }
}

test "with too few motors, the drums share them" {
  expect change_effort(drums_of(10), [0, 0, 0], [3, 3, 3], 1).ticks == 9
  expect change_effort(drums_of(10), [0, 0, 0], [3, 3, 3], 2).ticks == 5
}

test "a sample is timed from a blank sign" {
  // B is 2 cards after the blank, and A is 36 after B.
  effort = sample_effort(drums_of(37), Sample.parse("B\nB\nA"), 1)
  expect effort == Effort { ticks: 38, flaps: 38 }
}

test "each drum goes round its own kind's cards" {
  orders = ByKind(Layout.parse("aba"), [Order.original(3), Order.original(10)])
  expect change_effort(orders, [2, 2, 2], [1, 1, 0], 8) == Effort { ticks: 9, flaps: 2 + 9 + 1 }
}
