test "a card trades with each later one, and is carried to each other gap" {
  expect moves_of(1, 4) == [:trade(2), :trade(3), :carry(1), :carry(2)]
  expect moves_of(0, 1) == []
}

test "a move leaves the other cards in their order" {
  expect after_move(Order.original(5), 1, :trade(4)).from_home() == [0, 4, 2, 3, 1]
  expect after_move(Order.original(5), 1, :carry(2)).from_home() == [0, 2, 3, 1, 4]
  expect after_move(Order.original(5), 3, :carry(2)).from_home() == [0, 3, 1, 2, 4]
}
