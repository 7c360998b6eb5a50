// Improves the order of each kind's cards by local swaps, until no swap helps the whole sign.
import ./layout { Kind }
import ./moves { after_move, moves_of }
import ./order { Order, Orders }
import ./risk { Tally, sample_risk, total_risk }
import ./sample { Sample }
import ./scoring { Scorer }
import ./timing { Effort, MotorLimit, sample_effort, total_ticks }

// A search that has gone round a kind's cards this often tries a leap. An earlier one could set a
// quick search off on a long way.
const patient_rounds = 32

// What a search is after. A careful one puts risk before time, but passes over any orders that take
// more than `max_ticks`.
data Goal { is_careful: Bool, max_ticks: Int? = none }

data Score { risk: Int, effort: Effort }  // The risk is 0 if it doesn't count.

fn Goal.is_too_slow(self, effort: Effort) -> Bool {
  @max_ticks is some(limit) and effort.ticks > limit
}

// The least is the best.
fn Goal.rank(self, score: Score) -> (Bool, Int, (Int, Int)) {
  (@is_too_slow(score.effort), score.risk, score.effort.rank())
}

// The rank of some orders, apart from their flaps.
spec fn Goal.standing(
  self,
  orders: Orders,
  sample: Sample,
  motors: MotorLimit,
) -> (Bool, Int, Int) {
  ticks = total_ticks(orders, sample.screens, motors)
  (@max_ticks is some(limit) and ticks > limit, @counted_risk(orders, sample), ticks)
}

spec fn Goal.counted_risk(self, orders: Orders, sample: Sample) -> Int {
  if @is_careful { total_risk(orders, sample.messages()) } else { 0 }
}

fn Goal.score(self, orders: Orders, sample: Sample, motors: MotorLimit) -> Score {
  risk = if @is_careful { sample_risk(orders, sample) } else { 0 }
  Score { risk, effort: sample_effort(orders, sample, motors) }
}

pub fn plan(sample: Sample, motors: MotorLimit, is_careful: Bool = false) -> Orders {
  spec original = sample.original_orders()
  claim sample.has_cards_of(result)
  claim total_ticks(result, sample.screens, motors) <= total_ticks(original, sample.screens, motors)
  claim if is_careful {
    total_risk(result, sample.messages()) <= total_risk(original, sample.messages())
  }

  if is_careful { safest(sample, motors) } else { fastest(sample, motors) }
}

fn fastest(sample: Sample, motors: MotorLimit) -> Orders {
  search(Goal { is_careful: false }, sample.original_orders(), sample, motors)
}

fn safest(sample: Sample, motors: MotorLimit) -> Orders {
  original = sample.original_orders()
  goal = Goal { is_careful: true, max_ticks: sample_effort(original, sample, motors).ticks }

  // The way to orders that are both safer and faster can lead through slower ones.
  unlimited = search(Goal { ..goal, max_ticks: none }, original, sample, motors)
  if not goal.is_too_slow(sample_effort(unlimited, sample, motors)) { return unlimited }

  // A limit can stop a search early, so it starts from the fastest orders if they have less risk.
  fast = fastest(sample, motors)
  is_safer = sample_risk(fast, sample) < sample_risk(original, sample)
  search(goal, if is_safer { fast } else { original }, sample, motors)
}

// The kinds share the motors, so a new order for one can make a swap worthwhile in any other.
fn search(goal: Goal, start: Orders, sample: Sample, motors: MotorLimit) -> Orders {
  proved require sample.has_cards_of(start)
  claim sample.has_cards_of(result)
  claim goal.standing(result, sample, motors) <= goal.standing(start, sample, motors)

  var best = start
  var least = goal.score(best, sample, motors)
  var kind = 0, finished_kinds = 0
  while finished_kinds < best.items.size {
    invariant least.effort.ticks == total_ticks(best, sample.screens, motors)
    invariant least.risk == goal.counted_risk(best, sample)

    finished_kinds += 1
    if improve(goal, best, u8(kind), sample, motors, least) is some(order) {
      // The vector code and the tally only propose. It's the proved score that decides.
      proposal = best.with_item(u8(kind), order)
      score = goal.score(proposal, sample, motors)
      if goal.rank(score) < goal.rank(least) {
        (best, least, finished_kinds) = (proposal, score, 1)
      }
    }

    kind = (kind + 1) % best.items.size
  }

  best
}

// Moves one kind's cards until no move helps, and returns their order if it beats `start`.
fn improve(
  goal: Goal,
  orders: Orders,
  kind: Kind,
  sample: Sample,
  motors: MotorLimit,
  start: Score,
) -> Order? {
  proved require sample.has_cards_of(orders)
  claim if result is some(order) { order.size == orders.items[kind].size }

  scorer = Scorer(orders, kind, sample, motors)
  tally = if goal.is_careful { Tally(sample, kind) } else { none }
  risk_of_others = start.risk - (tally?.risk(orders.items[kind]) else 0)
  var best = orders.items[kind], least = start
  var turn = 0, fruitless_cards = 0
  while fruitless_cards < best.size {
    // If a drum steps through its cards, long runs of them have to change places. That would take
    // hundreds of rounds of moving one card at a time.
    if turn == patient_rounds * best.size {
      as_shown = order_of_appearance(sample, kind)
      score = goal.score(orders.with_item(kind, as_shown), sample, motors)
      if goal.rank(score) < goal.rank(least) {
        (best, least, fruitless_cards) = (as_shown, score, 0)
      }
    }

    card = u8(turn % best.size)
    fruitless_cards += 1
    moves = moves_of(card, best.size)
    efforts = scorer.efforts(best, card, moves)
    risks = tally?.risks(best, card, moves) else List.filled(moves.size, 0)
    scores = List.filled_by(moves.size, at => {
      Score { risk: risk_of_others + risks[at], effort: efforts[at] }
    })

    if scores.find_min_by(score => goal.rank(score)) is some(at)
        and goal.rank(scores[at]) < goal.rank(least) {
      (best, least, fruitless_cards) = (after_move(best, card, moves[at]), scores[at], 0)
    }

    turn += 1
  }

  if least == start { none } else { best }
}

// Returns the kind's cards in the order that the sample first shows them, taking a drum at a time.
fn order_of_appearance(sample: Sample, kind: Kind) -> Order {
  claim result.size == sample.alphabets.items[kind].size()

  var order = Order.original(sample.alphabets.items[kind].size()), placed = 1
  for drum in 0..sample.drum_count {
    if sample.alphabets.kind_of(drum) != kind { continue }
    for message in sample.messages() {
      if order.places[message[drum]] >= placed {
        order.swap(message[drum], order.cards[placed])
        placed += 1
      }
    }
  }

  order
}
