// How likely the orders are to leave a wrong card up. No sensor sees a flap that's missed after the
// blank, so a card is wrong more often the farther it is from there.
import ./layout { ByKind, Kind }
import ./moves { Move, after_move }
import ./order { Card, CardCount, Order, Orders, blank, max_cards }
import ./sample { Sample }

pub fn sample_risk(orders: Orders, sample: Sample) -> Int {
  claim result == total_risk(orders, sample.messages())

  var total = 0
  for message in sample.messages() { total += message_risk(orders, message) }
  total
}

fn message_risk(orders: Orders, message: [Card]) -> Int {
  claim result == places(orders, message).sum()

  var total = 0
  for drum, card in message { total += orders.at(drum).distance(blank, card) }
  total
}

// A card that stays up counts again in each message.
pub spec fn total_risk(orders: Orders, messages: [List<Card>]) -> Int {
  messages.sum(message => places(orders, message).sum())
}

// How far each drum's card is after the blank.
spec fn places(orders: Orders, message: [Card]) -> [Int] {
  range_list(0, message.size).map(drum => orders.item_for(drum).distance(blank, message[drum]))
}

// Returns the lowest risk that any orders of the sample's cards have, whatever their time.
pub fn least_risk(sample: Sample) -> Int { sample_risk(least_risky_orders(sample), sample) }

fn least_risky_orders(sample: Sample) -> Orders {
  alphabets = sample.alphabets
  orders = List.filled_by(alphabets.items.size, kind => {
    Tally(sample, u8(kind)).commonest_first(alphabets.items[kind].size())
  })

  ByKind(alphabets.layout, orders)
}

// How often the sample shows each card of one kind, which gives an order's risk without going
// through the messages again.
pub type Tally { showings: [Int; max_cards] }

pub fn Tally.new(sample: Sample, kind: Kind) -> Tally {
  var showings = [0; max_cards]
  for message in sample.messages() {
    for drum, card in message {
      if sample.alphabets.layout.kind_of(drum) == kind { showings[card] += 1 }
    }
  }

  Tally { showings }
}

// After the blank, each place gets the commonest of the cards that are left.
fn Tally.commonest_first(self, size: CardCount) -> Order {
  var order = Order.original(size)
  for place in 1..size {
    for later in place + 1..size {
      (card, rival) = (order.cards[place], order.cards[later])
      if @showings[rival] > @showings[card] { order.swap(card, rival) }
    }
  }

  order
}

// Returns this kind's share of `sample_risk`, if it had this order.
pub fn Tally.risk(self, order: Order) -> Int {
  var total = 0
  for card in 0..order.size { total += @showings[card] * order.distance(blank, u8(card)) }
  total
}

// Returns `risk` for the order after each of these moves.
pub fn Tally.risks(self, order: Order, card: Card, moves: [Move]) -> List<Int> {
  var carried = order, by_cards_passed: List<Int> = [@risk(order)]
  for passed in 0..order.size - 2 {
    next = carried.card_after(card, 1)
    by_cards_passed.push(@risk_after_swap(carried, by_cards_passed[passed], card, next))
    carried.swap(card, next)
  }

  moves.map(move => match move {
    :trade(other) => @risk_after_swap(order, by_cards_passed[0], card, other)
    :carry(passed) => by_cards_passed[passed]
  })
}

// Only the two cards change their places, unless one is the blank that they're all counted from.
fn Tally.risk_after_swap(self, order: Order, risk_before: Int, a: Card, b: Card) -> Int {
  if a == blank or b == blank { return @risk(after_move(order, a, :trade(b))) }
  gap = order.distance(blank, b) - order.distance(blank, a)
  risk_before + gap * (@showings[a] - @showings[b])
}
