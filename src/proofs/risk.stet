// Why no orders have less risk than those that put each kind's commonest cards first.
part of risk

// How many of a message's drums of this kind show the card.
spec fn times_shown(layout: Layout?, kind: Int, card: Int, message: [Card]) -> Int {
  range_list(0, message.size).sum(drum => is_shown(layout, kind, card, message, drum))
}

spec fn is_shown(layout: Layout?, kind: Int, card: Int, message: [Card], drum: Int) -> Int {
  if message.get(drum) is some(shown) and shown == card and named_kind(layout, drum) == kind {
    1
  } else {
    0
  }
}

spec fn showings_of(layout: Layout?, kind: Int, card: Int, messages: [List<Card>]) -> Int {
  messages.sum(message => times_shown(layout, kind, card, message))
}

spec fn place_of(order: Order, card: Int) -> Int {
  if 0 <= card < order.size { order.distance(blank, u8(card)) } else { 0 }
}

// The risk of an order whose cards are each shown so many times.
spec fn weighted(order: Order, weight: fn(Int) -> Int) -> Int {
  range_list(0, order.size).sum(card => weight(card) * place_of(order, card))
}

spec fn is_commonest_first(order: Order, weight: fn(Int) -> Int) -> Bool {
  every a in 1..order.size {
    every b in 1..order.size {
      if place_of(order, a) < place_of(order, b) { weight(a) >= weight(b) }
    }
  }
}

proof fn sum_of_one(size: Int, at: Int, term: fn(Int) -> Int) {
  require 0 <= at < size, every i in 0..size { i == at or term(i) == 0 }
  claim range_list(0, size).sum(term) == term(at)
}

// Each place has one card, so a sum over the cards' places is the same for every order.
proof fn sum_over_places(order: Order, value: fn(Int) -> Int) {
  spec all = range_list(0, order.size)
  claim all.sum(card => value(place_of(order, card))) == all.sum(value)

  prove every card in all {
    value(place_of(order, card))
      == all.sum(place => if place_of(order, card) == place { value(place) } else { 0 })
  } by {
    sum_of_one(order.size, place_of(order, card), place => if place_of(order, card) == place {
      value(place)
    } else {
      0
    })
  }

  prove every place in all {
    value(place) == all.sum(card => if place_of(order, card) == place { value(place) } else { 0 })
  } by {
    sum_of_one(
      order.size,
      order.card_after(blank, place),
      card => if place_of(order, card) == place { value(place) } else { 0 },
    )
  }

  sum_by_rows_or_columns(
    all,
    all,
    (card, place) => if place_of(order, card) == place { value(place) } else { 0 },
    card => value(place_of(order, card)),
    value,
  )
}

// The showings of the cards between the blank and this place.
spec fn shown_before(order: Order, weight: fn(Int) -> Int, place: Int) -> Int {
  if place <= 1 or place > order.size { return 0 }
  shown_before(order, weight, place - 1) + weight(order.card_after(blank, place - 1))
}

// If each place paid back the showings before it, no card would gain by leaving its own.
proof fn stays_put(best: Order, weight: fn(Int) -> Int, card: Int, place: Int) {
  spec own = place_of(best, card)

  require is_commonest_first(best, weight), 1 <= card < best.size, 1 <= place < best.size
  decreases if place > own { place - own } else { own - place }

  claim weight(card) * own - shown_before(best, weight, own)
    <= weight(card) * place - shown_before(best, weight, place)

  if place > own {
    stays_put(best, weight, card, place - 1)
  } else if place < own {
    stays_put(best, weight, card, place + 1)
  }
}

// What the places pay back adds up to the same in any order, so no order gains in all.
proof fn commonest_first_is_least(best: Order, other: Order, weight: fn(Int) -> Int) {
  require is_commonest_first(best, weight), other.size == best.size
  claim weighted(best, weight) <= weighted(other, weight)

  spec cards = range_list(0, best.size)
  prove every card in 1..best.size {
    weight(card) * place_of(best, card) - shown_before(best, weight, place_of(best, card))
      <= weight(card) * place_of(other, card) - shown_before(best, weight, place_of(other, card))
  } by {
    stays_put(best, weight, card, place_of(other, card))
  }

  sum_le(
    cards,
    card => weight(card) * place_of(best, card) - shown_before(best, weight, place_of(best, card)),
    card => weight(card) * place_of(other, card)
      - shown_before(best, weight, place_of(other, card)),
  )
  sum_over_places(best, place => shown_before(best, weight, place))
  sum_over_places(other, place => shown_before(best, weight, place))
}

// One drum's part in the risk of a kind.
spec fn drum_share(orders: Orders, kind: Int, message: [Card], drum: Int) -> Int {
  if message.get(drum) is some(card) and named_kind(orders.layout, drum) == kind {
    place_of(orders.item_for(drum), card)
  } else {
    0
  }
}

spec fn message_share(orders: Orders, kind: Int, message: [Card]) -> Int {
  range_list(0, message.size).sum(drum => drum_share(orders, kind, message, drum))
}

spec fn kind_share(orders: Orders, kind: Int, messages: [List<Card>]) -> Int {
  messages.sum(message => message_share(orders, kind, message))
}

spec fn can_show(orders: Orders, message: [Card]) -> Bool {
  every drum, card in message { card < orders.item_for(drum).size }
}

// The next four lemmas regroup the risk, first by kinds, and then by each kind's cards.
proof fn message_by_kinds(orders: Orders, message: [Card]) {
  spec kinds = range_list(0, orders.items.size)
  spec drums = range_list(0, message.size)

  require can_show(orders, message)

  claim places(orders, message).sum() == kinds.sum(kind => message_share(orders, kind, message))

  prove every drum in drums {
    drum_share(orders, named_kind(orders.layout, drum), message, drum)
      == kinds.sum(kind => drum_share(orders, kind, message, drum))
  } by {
    sum_of_one(
      kinds.size,
      named_kind(orders.layout, drum),
      kind => drum_share(orders, kind, message, drum),
    )
  }

  sum_by_rows_or_columns(
    drums,
    kinds,
    (drum, kind) => drum_share(orders, kind, message, drum),
    drum => drum_share(orders, named_kind(orders.layout, drum), message, drum),
    kind => message_share(orders, kind, message),
  )
}

proof fn sample_by_kinds(orders: Orders, messages: [List<Card>]) {
  spec kinds = range_list(0, orders.items.size)

  require every message in messages { can_show(orders, message) }

  claim total_risk(orders, messages) == kinds.sum(kind => kind_share(orders, kind, messages))

  prove every message in messages {
    places(orders, message).sum() == kinds.sum(kind => message_share(orders, kind, message))
  } by {
    message_by_kinds(orders, message)
  }

  sum_by_rows_or_columns(
    messages,
    kinds,
    (message, kind) => message_share(orders, kind, message),
    message => places(orders, message).sum(),
    kind => kind_share(orders, kind, messages),
  )
}

proof fn message_by_cards(orders: Orders, kind: Int, order: Order, message: [Card]) {
  require 0 <= kind < orders.items.size, order == orders.items[kind]
  require can_show(orders, message)

  spec layout = orders.layout
  claim message_share(orders, kind, message)
    == weighted(order, card => times_shown(layout, kind, card, message))

  spec cards = range_list(0, order.size)
  spec drums = range_list(0, message.size)
  prove every drum in drums {
    drum_share(orders, kind, message, drum)
      == cards.sum(card => is_shown(layout, kind, card, message, drum) * place_of(order, card))
  } by {
    sum_of_one(
      order.size,
      if message[drum] < order.size { Int(message[drum]) } else { 0 },
      card => is_shown(layout, kind, card, message, drum) * place_of(order, card),
    )
  }

  sum_by_rows_or_columns(
    drums,
    cards,
    (drum, card) => is_shown(layout, kind, card, message, drum) * place_of(order, card),
    drum => drum_share(orders, kind, message, drum),
    card => times_shown(layout, kind, card, message) * place_of(order, card),
  )
}

proof fn kind_by_cards(orders: Orders, kind: Int, order: Order, messages: [List<Card>]) {
  require 0 <= kind < orders.items.size, order == orders.items[kind]
  require every message in messages { can_show(orders, message) }

  spec layout = orders.layout
  claim kind_share(orders, kind, messages)
    == weighted(order, card => showings_of(layout, kind, card, messages))

  spec cards = range_list(0, order.size)
  prove every message in messages {
    message_share(orders, kind, message)
      == cards.sum(card => times_shown(layout, kind, card, message) * place_of(order, card))
  } by {
    message_by_cards(orders, kind, order, message)
  }

  sum_by_rows_or_columns(
    messages,
    cards,
    (message, card) => times_shown(layout, kind, card, message) * place_of(order, card),
    message => message_share(orders, kind, message),
    card => showings_of(layout, kind, card, messages) * place_of(order, card),
  )
}

// The order has this kind's cards from the commonest in the sample to the rarest.
spec fn suits(order: Order, sample: Sample, kind: Int) -> Bool {
  is_commonest_first(
    order,
    card => showings_of(sample.alphabets.layout, kind, card, sample.messages()),
  )
}

proof fn none_has_less_risk(best: Orders, other: Orders, sample: Sample) {
  spec messages = sample.messages()

  require sample.has_cards_of(best), sample.has_cards_of(other)
  require every kind, order in best.items { suits(order, sample, kind) }

  claim total_risk(best, messages) <= total_risk(other, messages)

  prove every message in messages { can_show(best, message) and can_show(other, message) }
  prove every kind in 0..best.items.size {
    kind_share(best, kind, messages) <= kind_share(other, kind, messages)
  } by {
    kind_by_cards(best, kind, best.items[kind], messages)
    kind_by_cards(other, kind, other.items[kind], messages)
    commonest_first_is_least(
      best.items[kind],
      other.items[kind],
      card => showings_of(sample.alphabets.layout, kind, card, messages),
    )
  }

  sample_by_kinds(best, messages)
  sample_by_kinds(other, messages)
  sum_le(
    range_list(0, best.items.size),
    kind => kind_share(best, kind, messages),
    kind => kind_share(other, kind, messages),
  )
}
