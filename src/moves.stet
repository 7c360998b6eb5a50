// The ways in which the planner can move a card. An order is large, so it's only built for the move
// that's chosen.
import ./order { Card, CardCount, Order, max_cards }

pub const lanes = 32

// Each card's place in each lane's order.
pub type Places = [[u8; lanes]; max_cards]

pub type Move =
  | trade(other: Card)  // The card swaps places with another.
  | carry(passed: u8)   // It swaps with the card after it, this many times over.

// A trade with an earlier card of the alphabet is left out, since it's one of that card's moves.
pub fn moves_of(card: Card, size: CardCount) -> List<Move> {
  var found = List<Move>()
  for other in Int(card) + 1..size { found.push(:trade(u8(other))) }

  // After passing every other card, it would be back where it began.
  for passed in 1..size - 1 { found.push(:carry(u8(passed))) }

  found
}

pub fn after_move(take order: Order, card: Card, move: Move) -> Order {
  require card < order.size
  claim result.size == old order.size

  match move {
    :trade(other) => order.swap(card, other)
    :carry(passed) => for _ in 0..passed { order.swap(card, order.card_after(card, 1)) }
  }

  order
}

// Gives each move a lane, which has the order after that move. Only distances matter on a ring, so
// the places are counted from where the card began.
pub simd fn side_by_side(order: Order, card: Card, moves: [Move]) -> Places {
  require moves.size <= lanes

  var passed = [u8(0); lanes]
  for lane, move in moves {
    if move is :carry(count) { passed[lane] = count }
  }

  // Each card that's passed goes back one place.
  var places = [[u8(0); lanes]; max_cards]
  for other in 0..order.size {
    if other == card { continue }
    place = u8(order.distance(card, u8(other)))
    for lane in 0..lanes { places[other][lane] = place - u8(place <= passed[lane]) }
  }

  places[card] = passed
  for lane, move in moves {
    if move is :trade(other) {
      (places[card][lane], places[other][lane]) = (places[other][lane], 0)
    }
  }

  places
}
