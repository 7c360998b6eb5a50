// Improves the order of the cards by local swaps, until no swap helps.
import ./layout { ByKind }
import ./order { Card, Order, Orders }
import ./sample { Sample }
import ./scoring
import ./timing { Effort, MotorLimit, sample_effort, total_ticks }

pub fn plan(sample: Sample, motors: MotorLimit) -> Orders {
  spec original = sample.original_orders()
  claim sample.has_cards_of(result)
  claim total_ticks(result, sample.screens, motors) <= total_ticks(original, sample.screens, motors)

  var best = Order.original(sample.alphabets.items[0].size())
  var least = sample_effort(ByKind.uniform(best), sample, motors)
  var card = 0, fruitless_cards = 0
  while fruitless_cards < best.size {
    invariant best.size == sample.alphabets.items[0].size()
    invariant least.ticks == total_ticks(ByKind.uniform(best), sample.screens, motors)

    fruitless_cards += 1
    if propose(best, u8(card), sample, motors, least) is some(proposal) {
      // The vector code only proposes. It's the proved timing that decides.
      effort = sample_effort(ByKind.uniform(proposal), sample, motors)
      if effort.rank() < least.rank() { (best, least, fruitless_cards) = (proposal, effort, 0) }
    }

    card = (card + 1) % best.size
  }

  ByKind.uniform(best)
}

// Returns the best order that moving this card can reach, if it beats `least`.
fn propose(order: Order, card: Card, sample: Sample, motors: MotorLimit, least: Effort) -> Order? {
  candidates = neighbors(order, card)
  efforts = scoring.efforts(candidates, sample, motors)
  best = try efforts.find_min_by(effort => effort.rank())
  if efforts[best].rank() < least.rank() { candidates[best] } else { none }
}

// Returns each order in which the card has traded places with a later one of the alphabet, or has
// been carried forward by swapping it with one neighbor after another.
fn neighbors(order: Order, card: Card) -> List<Order> {
  require card < order.size
  claim every neighbor in result { neighbor.size == order.size }

  var found = List<Order>()
  for other in Int(card) + 1..order.size {
    var traded = order
    traded.swap(card, u8(other))
    found.push(traded)
  }

  // After passing every other card, it would be back where it began.
  var carried = order
  for _ in 0..order.size - 2 {
    carried.swap(card, carried.card_after(card, 1))
    found.push(carried)
  }

  found
}
