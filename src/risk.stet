// How likely the orders are to leave a wrong card up. No sensor sees a flap that's missed after the
// blank, so a card is wrong more often the farther it is from there.
part proofs/risk

import ./layout { ByKind, Kind, Layout, named_kind }
import ./moves { Move, after_move }
import ./order { Card, CardCount, Order, Orders, blank, max_cards }
import ./sample { Sample }

pub fn sample_risk(orders: Orders, sample: Sample) -> Int {
  claim result == total_risk(orders, sample.messages())

  var total = 0
  for message in sample.messages() { total += message_risk(orders, message) }
  total
}

fn message_risk(orders: Orders, message: [Card]) -> Int {
  claim result == places(orders, message).sum()

  var total = 0
  for drum, card in message { total += orders.at(drum).distance(blank, card) }
  total
}

// A card that stays up counts again in each message.
pub spec fn total_risk(orders: Orders, messages: [List<Card>]) -> Int {
  messages.sum(message => places(orders, message).sum())
}

// How far each drum's card is after the blank.
spec fn places(orders: Orders, message: [Card]) -> [Int] {
  range_list(0, message.size).map(drum => orders.item_for(drum).distance(blank, message[drum]))
}

// Returns the lowest risk that any orders of the sample's cards have, whatever their time.
pub fn least_risk(sample: Sample) -> Int {
  claim is_least_risk(result, sample)

  best = least_risky_orders(sample)
  prove every other: Orders {
    if sample.has_cards_of(other) {
      total_risk(best, sample.messages()) <= total_risk(other, sample.messages())
    }
  } by {
    if sample.has_cards_of(other) { none_has_less_risk(best, other, sample) }
  }

  sample_risk(best, sample)
}

// Some orders of the sample's cards have this risk, and none have less.
pub spec fn is_least_risk(risk: Int, sample: Sample) -> Bool {
  (any orders: Orders {
    sample.has_cards_of(orders) and total_risk(orders, sample.messages()) == risk
  })
    and every orders: Orders {
      if sample.has_cards_of(orders) { risk <= total_risk(orders, sample.messages()) }
    }
}

fn least_risky_orders(sample: Sample) -> Orders {
  claim sample.has_cards_of(result)
  claim every kind, order in result.items { suits(order, sample, kind) }

  var orders = List<Order>()
  for kind, alphabet in sample.alphabets.items {
    orders.push(Tally(sample, u8(kind)).commonest_first(alphabet.size()))
  }

  ByKind(sample.alphabets.layout, orders)
}

// How often the sample shows each card of one kind, which gives an order's risk without going
// through the messages again.
pub type Tally { showings: [Int; max_cards] }

pub fn Tally.new(sample: Sample, kind: Kind) -> Tally {
  spec layout = sample.alphabets.layout
  claim every card in 0..max_cards {
    result.showings[card] == showings_of(layout, kind, card, sample.messages())
  }

  var showings = [0; max_cards]
  for index, message in sample.messages() {
    invariant every each in 0..max_cards {
      showings[each] == showings_of(layout, kind, each, sample.messages()[..index])
    }

    spec before = showings
    for drum, card in message {
      invariant every each in 0..max_cards {
        showings[each]
          == before[each] + range_list(0, drum).sum(at => is_shown(layout, kind, each, message, at))
      }

      if sample.alphabets.kind_of(drum) == kind { showings[card] += 1 }
    }
  }

  Tally { showings }
}

// After the blank, each place gets the commonest of the cards that are left.
fn Tally.commonest_first(self, size: CardCount) -> Order {
  claim result.size == size
  claim every a in 1..size {
    every b in 1..size {
      if place_of(result, a) < place_of(result, b) { @showings[a] >= @showings[b] }
    }
  }

  var order = Order.original(size)
  for place in 1..size {
    invariant order.size == size and order.cards[0] == blank

    for later in place + 1..size {
      invariant every a in 1..place {
        every b in a..size { @showings[order.cards[a]] >= @showings[order.cards[b]] }
      }

      invariant every b in place..later {
        @showings[order.cards[place]] >= @showings[order.cards[b]]
      }

      (card, rival) = (order.cards[place], order.cards[later])
      if @showings[rival] > @showings[card] { order.swap(card, rival) }
    }
  }

  order
}

// Returns this kind's share of `sample_risk`, if it had this order.
pub fn Tally.risk(self, order: Order) -> Int {
  var total = 0
  for card in 0..order.size { total += @showings[card] * order.distance(blank, u8(card)) }
  total
}

// Returns `risk` for the order after each of these moves.
pub fn Tally.risks(self, order: Order, card: Card, moves: [Move]) -> List<Int> {
  var carried = order, by_cards_passed: List<Int> = [@risk(order)]
  for passed in 0..order.size - 2 {
    next = carried.card_after(card, 1)
    by_cards_passed.push(@risk_after_swap(carried, by_cards_passed[passed], card, next))
    carried.swap(card, next)
  }

  moves.map(move => match move {
    :trade(other) => @risk_after_swap(order, by_cards_passed[0], card, other)
    :carry(passed) => by_cards_passed[passed]
  })
}

// Only the two cards change their places, unless one is the blank that they're all counted from.
fn Tally.risk_after_swap(self, order: Order, risk_before: Int, a: Card, b: Card) -> Int {
  if a == blank or b == blank { return @risk(after_move(order, a, :trade(b))) }
  gap = order.distance(blank, b) - order.distance(blank, a)
  risk_before + gap * (@showings[a] - @showings[b])
}
