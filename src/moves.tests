import ./helpers { shuffled_order }
import ./order { flaps_between }

test "a card trades with each later one, and is carried to each other gap" {
  expect moves_of(1, 4) == [:trade(2), :trade(3), :carry(1), :carry(2)]
  expect moves_of(0, 1) == []
}

test "a move leaves the other cards in their order" {
  expect after_move(Order.original(5), 1, :trade(4)).from_home() == [0, 4, 2, 3, 1]
  expect after_move(Order.original(5), 1, :carry(2)).from_home() == [0, 2, 3, 1, 4]
  expect after_move(Order.original(5), 3, :carry(2)).from_home() == [0, 3, 1, 2, 4]
}

test "each lane has the order after its move" (size: CardCount, choice: u8, seed: Int) {
  order = shuffled_order(size, seed)
  card = u8(choice % size)
  for batch in moves_of(card, size).chunks(lanes) {
    places = side_by_side(order, card, batch)
    for lane, move in batch {
      expect after_move(order, card, move)
          .from_home()
          .map(each => flaps_between(places[0][lane], places[each][lane], size))
        == List.filled_by(size, place => place)
    }
  }
}
