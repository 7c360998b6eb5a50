// Improves the order of each kind's cards by local swaps, until no swap helps the whole sign.
import ./layout { Kind }
import ./order { Card, Order, Orders }
import ./sample { Sample }
import ./scoring { Scorer }
import ./timing { Effort, MotorLimit, sample_effort, total_ticks }

// The kinds share the motors, so a new order for one can make a swap worthwhile in any other.
pub fn plan(sample: Sample, motors: MotorLimit) -> Orders {
  spec original = sample.original_orders()
  claim sample.has_cards_of(result)
  claim total_ticks(result, sample.screens, motors) <= total_ticks(original, sample.screens, motors)

  var best = sample.original_orders()
  var least = sample_effort(best, sample, motors)
  var kind = 0, finished_kinds = 0
  while finished_kinds < best.items.size {
    invariant sample.has_cards_of(best)
    invariant least.ticks == total_ticks(best, sample.screens, motors)

    finished_kinds += 1
    if improve(best, u8(kind), sample, motors, least) is some(order) {
      // The vector code only proposes. It's the proved timing that decides.
      proposal = best.with_item(u8(kind), order)
      effort = sample_effort(proposal, sample, motors)
      if effort.rank() < least.rank() { (best, least, finished_kinds) = (proposal, effort, 1) }
    }

    kind = (kind + 1) % best.items.size
  }

  best
}

// Moves one kind's cards until no move helps, and returns their order if it beats `start`.
fn improve(
  orders: Orders,
  kind: Kind,
  sample: Sample,
  motors: MotorLimit,
  start: Effort,
) -> Order? {
  claim if result is some(order) { order.size == orders.items[kind].size }

  scorer = Scorer(orders, kind, sample, motors)
  var best = orders.items[kind], least = start
  var card = 0, fruitless_cards = 0
  while fruitless_cards < best.size {
    fruitless_cards += 1
    candidates = neighbors(best, u8(card))
    efforts = scorer.efforts(candidates)
    if efforts.find_min_by(effort => effort.rank()) is some(at)
        and efforts[at].rank() < least.rank() {
      (best, least, fruitless_cards) = (candidates[at], efforts[at], 0)
    }

    card = (card + 1) % best.size
  }

  if least == start { none } else { best }
}

// Returns each order in which the card has traded places with a later one of the alphabet, or has
// been carried forward by swapping it with one neighbor after another.
fn neighbors(order: Order, card: Card) -> List<Order> {
  require card < order.size
  claim every neighbor in result { neighbor.size == order.size }

  var found = List<Order>()
  for other in Int(card) + 1..order.size {
    var traded = order
    traded.swap(card, u8(other))
    found.push(traded)
  }

  // After passing every other card, it would be back where it began.
  var carried = order
  for _ in 0..order.size - 2 {
    carried.swap(card, carried.card_after(card, 1))
    found.push(carried)
  }

  found
}
