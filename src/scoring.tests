import random
import ./alphabet { Alphabet }
import ./helpers { consecutive_characters, sample_on, shuffled_order }
import ./layout { ByKind, Layout }
import ./moves { after_move, moves_of }
import ./order { flaps_between }
import ./timing { sample_effort }

fn alphabet_of(cards: CardCount) -> Alphabet {
  Alphabet.parse(consecutive_characters(0x4e01, cards - 1).join(""))
}

// Times any orders, and not only those that are one move apart.
fn Scorer.efforts_of(self, orders: [Order]) -> List<Effort> {
  var found = List<Effort>()
  for batch in orders.chunks(lanes) {
    var indexes = [[u8(0); lanes]; max_cards]
    for lane, order in batch {
      for card in 0..order.size { indexes[card][lane] = order.indexes[card] }
    }

    found.extend(@batch_efforts(indexes)[..batch.size])
  }

  found
}

fn expect_plain_efforts(
  cards: CardCount,
  drums: Int,
  messages: Int,
  motors: MotorLimit,
  seed: Int,
) {
  var rng = random.new(seed)
  alphabet = alphabet_of(cards)
  lines =
    List.filled_by(messages, _ => alphabet.spell(List.filled_by(drums, _ => u8(rng.below(cards)))))
  sample = Sample.parse(lines.join("\n"), ByKind.uniform(some(alphabet)))

  var order = Order.original(cards), orders = List<Order>()
  for _ in 0..lanes + 3 {
    order.swap(u8(rng.below(cards)), u8(rng.below(cards)))
    orders.push(order)
  }

  expect Scorer(sample.original_orders(), 0, sample, motors).efforts_of(orders)
    == orders.map(each => sample_effort(ByKind.uniform(each), sample, motors))
}

test "each lane gives the plain answer" (
  cards: CardCount,
  drums: u8,
  motors: MotorLimit,
  seed: Int,
) {
  expect_plain_efforts(cards, 1 + Int(drums), 3, motors, seed)
}

test "each lane gives the plain answer for a sample of several blocks and several parts" {
  expect_plain_efforts(each(40, 256), each(256, 257, 600), 130, 8, 1)
}

test "each lane gives the plain answer for a narrow sign, whose blocks have several changes" {
  expect_plain_efforts(256, each(1, 3, 128), 300, each(1, 7), 1)
}

test "a narrow kind's block holds the longest journeys that there are" {
  alphabet = alphabet_of(256)
  drums = each(1, 256)
  lines = List.filled_by(512, at => alphabet.spell(List.filled(drums, u8(255 - at % 256))))
  sample = Sample.parse(lines.join("\n"), ByKind.uniform(some(alphabet)))
  expect Scorer(sample.original_orders(), 0, sample, 1).efforts_of([Order.original(256)])
    == [Effort { ticks: 512 * 255 * drums, flaps: 512 * 255 * drums }]
}

test "one drum among very many gives the plain answer, with any power" {
  sample = sample_on("a" + "b".repeat(70_000), "C{"B".repeat(70_000)}\nAA\nBA")
  motors = each(1, 300, 65_535, 65_536, 70_000, Int.max_value())
  orders = sample.original_orders()
  kind: Kind = each(0, 1)
  expect Scorer(orders, kind, sample, motors).efforts_of([orders.items[kind]])
    == [sample_effort(orders, sample, motors)]
}

test "a block holds the longest journeys that there are" {
  alphabet = alphabet_of(256)
  sample = Sample.parse(alphabet.spell([255; 1000]), ByKind.uniform(some(alphabet)))
  expect Scorer(sample.original_orders(), 0, sample, 2).efforts_of([Order.original(256)])
    == [Effort { ticks: 127_500, flaps: 255_000 }]
}

test "with several kinds, each lane gives the plain answer for the whole sign" (
  cards: [CardCount; 3],
  motors: MotorLimit,
  seed: Int,
) {
  // Kind a has several blocks and several parts.
  layout = Layout.parse("cb" + "aab".repeat(150))
  alphabets = ByKind(layout, cards.map(alphabet_of))
  var rng = random.new(seed), text = ""
  for _ in 0..60 {
    for drum in 0..layout.columns {
      text.push_char(alphabets.at(drum).characters[rng.below(alphabets.at(drum).size())])
    }

    text.add("\n")
  }

  sample = Sample.parse(text, alphabets.map(alphabet => some(alphabet)))
  var orders = sample.original_orders()
  for kind in [u8(0), 1, 2] {
    var order = orders.items[kind], candidates = List<Order>()
    for _ in 0..3 {
      order.swap(u8(rng.below(order.size)), u8(rng.below(order.size)))
      candidates.push(order)
    }

    expect Scorer(orders, kind, sample, motors).efforts_of(candidates)
      == candidates.map(each => sample_effort(orders.with_item(kind, each), sample, motors))
    orders = orders.with_item(kind, order)
  }
}

test "each move gets the plain answer for the order after it" (motors: MotorLimit, seed: Int) {
  sample = Sample.parse("FLAT WHITE\nTEA 2\nSOLD OUT")
  order = shuffled_order(37, seed)
  card: Card = each(0, 5, 36)
  moves = moves_of(card, 37)
  expect Scorer(sample.original_orders(), 0, sample, motors).efforts(order, card, moves)
    == moves.map(
      move => sample_effort(ByKind.uniform(after_move(order, card, move)), sample, motors)
    )
}

test "each lane has the order after its move" (size: CardCount, choice: u8, seed: Int) {
  order = shuffled_order(size, seed)
  card = u8(choice % size)
  for batch in moves_of(card, size).chunks(lanes) {
    indexes = side_by_side(order, card, batch)
    for lane, move in batch {
      expect after_move(order, card, move)
          .from_home()
          .map(each => flaps_between(indexes[0][lane], indexes[each][lane], size))
        == List.filled_by(size, place => place)
    }
  }
}
