// Improves the order of each kind's cards by local search, until no move helps the whole sign.
//
// `search` goes round the kinds, and `improve` goes round one kind's cards. Each card in turn makes
// its best move, which is to trade places with another or to be carried past several. A kind that's
// still gaining after many rounds also tries a leap, to the order in which its cards appear.
import ./layout { Kind }
import ./moves { Move, after_move, moves_of }
import ./order { Card, Order, Orders }
import ./risk { Tally, sample_risk, total_risk }
import ./sample { Sample }
import ./scoring { Scorer }
import ./timing { Effort, MotorLimit, sample_effort, total_ticks }

// How often a search goes round a kind's cards before it tries the leap. An earlier one could set a
// quick search off on a long way.
const patient_rounds = 32

// What a search is after. A careful one puts risk before time, but passes over any orders that take
// more than `max_ticks`.
data Goal { is_careful: Bool, max_ticks: Int? = none }

data Score { risk: Int = 0, effort: Effort }  // Only a careful search counts the risk.

fn Goal.is_too_slow(self, effort: Effort) -> Bool {
  @max_ticks is some(limit) and effort.ticks > limit
}

// The least is the best.
fn Goal.rank(self, score: Score) -> (Bool, Int, (Int, Int)) {
  (@is_too_slow(score.effort), score.risk, score.effort.rank())
}

// The rank of some orders, apart from their flaps.
spec fn Goal.standing(
  self,
  orders: Orders,
  sample: Sample,
  motors: MotorLimit,
) -> (Bool, Int, Int) {
  ticks = total_ticks(orders, sample.screens, motors)
  (@max_ticks is some(limit) and ticks > limit, @counted_risk(orders, sample), ticks)
}

spec fn Goal.counted_risk(self, orders: Orders, sample: Sample) -> Int {
  if @is_careful { total_risk(orders, sample.messages()) } else { 0 }
}

fn Goal.score(self, orders: Orders, sample: Sample, motors: MotorLimit) -> Score {
  risk = if @is_careful { sample_risk(orders, sample) } else { 0 }
  Score { risk, effort: sample_effort(orders, sample, motors) }
}

pub fn plan(sample: Sample, motors: MotorLimit, is_careful: Bool = false) -> Orders {
  spec original = sample.original_orders()
  claim sample.has_cards_of(result)
  claim total_ticks(result, sample.screens, motors) <= total_ticks(original, sample.screens, motors)
  claim if is_careful {
    total_risk(result, sample.messages()) <= total_risk(original, sample.messages())
  }

  if is_careful { safest(sample, motors) } else { fastest(sample, motors) }
}

fn fastest(sample: Sample, motors: MotorLimit) -> Orders {
  search(Goal { is_careful: false }, sample.original_orders(), sample, motors)
}

fn safest(sample: Sample, motors: MotorLimit) -> Orders {
  original = sample.original_orders()
  goal = Goal { is_careful: true, max_ticks: sample_effort(original, sample, motors).ticks }

  // The way to orders that are both safer and faster can lead through slower ones.
  unlimited = search(Goal { ..goal, max_ticks: none }, original, sample, motors)
  if not goal.is_too_slow(sample_effort(unlimited, sample, motors)) { return unlimited }

  // A limit can stop a search early, so it starts from the fastest orders if they have less risk.
  fast = fastest(sample, motors)
  is_safer = sample_risk(fast, sample) < sample_risk(original, sample)
  search(goal, if is_safer { fast } else { original }, sample, motors)
}

// The best that a search has found so far.
data Best<T> {
  choice: T,
  score: Score,
  tried: Int = 0,  // How many kinds or cards are known to have nothing better.
}

fn Best.offer<T>(edit self, goal: Goal, take choice: T, score: Score) {
  if goal.rank(score) < goal.rank(@score) { self = Best { choice, score } }
}

// The kinds share the motors, so a new order for one can make a swap worthwhile in any other.
fn search(goal: Goal, start: Orders, sample: Sample, motors: MotorLimit) -> Orders {
  proved require sample.has_cards_of(start)
  claim sample.has_cards_of(result)
  claim goal.standing(result, sample, motors) <= goal.standing(start, sample, motors)

  kinds = start.items.size
  var best = Best { choice: start, score: goal.score(start, sample, motors) }, kind = 0
  while best.tried < kinds {
    invariant best.score.effort.ticks == total_ticks(best.choice, sample.screens, motors)
    invariant best.score.risk == goal.counted_risk(best.choice, sample)

    if improve(goal, best.choice, u8(kind), sample, motors, best.score) is some(order) {
      // The vector code and the tally only propose. It's the proved score that decides.
      proposal = best.choice.with_item(u8(kind), order)
      best.offer(goal, proposal, goal.score(proposal, sample, motors))
    }

    best.tried += 1  // Even a kind that has just gained has no more to give.
    kind = (kind + 1) % kinds
  }

  best.choice
}

// Moves one kind's cards until no move helps, and returns their order if it beats `start`.
fn improve(
  goal: Goal,
  orders: Orders,
  kind: Kind,
  sample: Sample,
  motors: MotorLimit,
  start: Score,
) -> Order? {
  proved require sample.has_cards_of(orders)
  claim if result is some(order) { order.size == orders.items[kind].size }

  judge = Judge(goal, orders, kind, sample, motors, start)
  cards = orders.items[kind].size
  var best = Best { choice: orders.items[kind], score: start }
  for _ in 0..patient_rounds { move_each_card(edit best, goal, judge) }

  // If a drum steps through its cards, long runs of them have to change places. That would take
  // hundreds of rounds of moving one card at a time, so the search tries to leap there.
  if best.tried < cards {
    leap = order_of_appearance(sample, kind)
    best.offer(goal, leap, goal.score(orders.with_item(kind, leap), sample, motors))
  }

  while best.tried < cards { move_each_card(edit best, goal, judge) }
  if best.score == start { none } else { best.choice }
}

// Goes once round the cards, but stops as soon as none of them has a move that helps.
fn move_each_card(edit best: Best<Order>, goal: Goal, judge: Judge) {
  claim best.choice.size == old best.choice.size

  cards = best.choice.size
  for card in 0..cards {
    if best.tried == cards { return }
    best.tried += 1  // A gain undoes this, since the card may then have another good move.
    moves = moves_of(u8(card), cards)
    scores = judge.scores(best.choice, u8(card), moves)
    if scores.find_min_by(score => goal.rank(score)) is some(at) {
      best.offer(goal, after_move(best.choice, u8(card), moves[at]), scores[at])
    }
  }
}

// Scores many moves of one kind's cards quickly, while the other kinds keep their orders.
type Judge = fast(Scorer) | careful(Scorer, Tally, risk_of_others: Int)

fn Judge.new(
  goal: Goal,
  orders: Orders,
  kind: Kind,
  sample: Sample,
  motors: MotorLimit,
  start: Score,
) -> Judge {
  scorer = Scorer(orders, kind, sample, motors)
  if not goal.is_careful { return :fast(scorer) }
  tally = Tally(sample, kind)
  :careful(scorer, tally, start.risk - tally.risk(orders.items[kind]))
}

// Returns what `Goal.score` would if the kind had the order after each of these moves.
fn Judge.scores(self, order: Order, card: Card, moves: [Move]) -> List<Score> {
  match self {
    :fast(scorer) => scorer.efforts(order, card, moves).map(effort => Score { effort })
    :careful(scorer, tally, risk_of_others) => {
      (risks, efforts) = (tally.risks(order, card, moves), scorer.efforts(order, card, moves))
      List.filled_by(moves.size, at => Score {
        risk: risk_of_others + risks[at],
        effort: efforts[at],
      })
    }
  }
}

// Returns the kind's cards in the order that the sample first shows them, taking a drum at a time.
fn order_of_appearance(sample: Sample, kind: Kind) -> Order {
  claim result.size == sample.alphabets.items[kind].size()

  var order = Order.original(sample.alphabets.items[kind].size()), placed = 1
  for drum in 0..sample.drum_count {
    if sample.alphabets.kind_of(drum) != kind { continue }
    for message in sample.messages() {
      if order.indexes[message[drum]] >= placed {
        order.swap(message[drum], order.cards[placed])
        placed += 1
      }
    }
  }

  order
}
