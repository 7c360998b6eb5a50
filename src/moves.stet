// The ways in which the planner can move a card. An order is large, so it's only built for the move
// that's chosen.
import ./order { Card, CardCount, Order }

pub type Move =
  | trade(other: Card)  // The card swaps places with another.
  | carry(passed: u8)   // It swaps with the card after it, this many times over.

// A trade with an earlier card of the alphabet is left out, since it's one of that card's moves.
pub fn moves_of(card: Card, size: CardCount) -> List<Move> {
  var found = List<Move>()
  for other in Int(card) + 1..size { found.push(:trade(u8(other))) }

  // After passing every other card, it would be back where it began.
  for passed in 1..size - 1 { found.push(:carry(u8(passed))) }

  found
}

pub fn after_move(take order: Order, card: Card, move: Move) -> Order {
  require card < order.size
  claim result.size == old order.size

  match move {
    :trade(other) => order.swap(card, other)
    :carry(passed) => for _ in 0..passed { order.swap(card, order.card_after(card, 1)) }
  }

  order
}
