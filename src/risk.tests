import ./helpers { Word, drums_of, sample_on, shuffled_order, small_sample, spell }
import ./layout { ByKind }
import ./moves { moves_of }

test "a card's risk is its place after the blank, again for each message that shows it" {
  expect sample_risk(drums_of(37), Sample.parse(" ")) == 0
  expect sample_risk(drums_of(37), Sample.parse("A C")) == 1 + 0 + 3
  expect sample_risk(drums_of(37), Sample.parse("C\nC\n\nC")) == 3 * 3
}

test "places are counted from the blank, wherever a swap has put it" {
  var order = Order.original(4)
  order.swap(blank, 2)
  expect order.from_home() == [0, 3, 2, 1]
  expect sample_risk(ByKind.uniform(order), Sample.parse("AAB")) == 3 + 3 + 2
}

test "each drum counts the places of its own kind" {
  sample = sample_on("pd", "B1\nB3", [('d', "321"), ('p', "AB")])
  expect sample_risk(sample.original_orders(), sample) == 2 + 3 + 2 + 1
}

test "the kinds' tallies add up to the whole sign's risk" (
  words: List<Word>,
  swaps: List<(u8, u8, u8)>,
) {
  sample = sample_on("abacb/ccaab", "\n---\n" + words.map(spell).join("\n"))
  var orders = sample.original_orders()
  for (kind, a, b) in swaps {
    var order = orders.items[kind % 3]
    order.swap(u8(a % order.size), u8(b % order.size))
    orders = orders.with_item(kind % 3, order)
  }

  shares = List.filled_by(3, kind => Tally(sample, u8(kind)).risk(orders.items[kind]))
  expect shares.sum() == sample_risk(orders, sample)
}

test "each move gets the plain risk of the order after it" (words: List<Word>, seed: Int) {
  sample = small_sample(words)
  order = shuffled_order(6, seed)
  card = u8(each(0..6))
  moves = moves_of(card, 6)
  expect Tally(sample, 0).risks(order, card, moves)
    == moves.map(move => sample_risk(ByKind.uniform(after_move(order, card, move)), sample))
}
