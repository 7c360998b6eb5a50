test "going back one card takes nearly a whole turn" {
  order = Order.original(40)
  expect order.distance(5, 5) == 0
  expect order.distance(5, 6) == 1
  expect order.distance(6, 5) == 39
}

test "a drum is listed from the blank, wherever that has moved" {
  var order = Order.original(4)
  order.swap(0, 2)
  expect order.from_home() == [0, 3, 2, 1]
}

test "the smallest and the largest drum" {
  expect Order.original(1).from_home() == [blank]
  expect Order.original(256).distance(1, 0) == 255
  expect Order.original(256).card_after(255, 255) == 254
}

test "swaps neither lose a card nor repeat one" (size: CardCount, swaps: List<(u8, u8)>) {
  var order = Order.original(size)
  for (a, b) in swaps { order.swap(u8(Int(a) % size), u8(Int(b) % size)) }
  expect order.from_home().sorted() == List.filled_by(size, card => u8(card))
}
