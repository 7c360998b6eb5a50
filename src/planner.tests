import random
import ./helpers {
  FewMotors, KindNumber, Word, consecutive_characters, drums_of, mixed_sample, sample_on,
  sample_with_drum, small_drum, small_sample, spell,
}

fn model_ticks(drum: Str, words: [Word], motors: Int) -> Int {
  model_effort(List.filled(5, copy drum), words, motors).0
}

// Counts the words' ticks and flaps a tick at a time, always powering the drums that have farthest
// to go.
fn model_effort(drums: [Text], words: [Word], motors: Int) -> (Int, Int) {
  var showing = "     ", ticks = 0, fallen = 0
  for word in words {
    wanted = spell(word)
    var left = List.filled_by(5, i => model_flaps(drums[i], showing[i], wanted[i]))
    fallen += left.sum()
    while left.sum() > 0 {
      left.sort_by(flaps => -flaps)
      for i in 0..5 {
        if i < motors and left[i] > 0 { left[i] -= 1 }
      }

      ticks += 1
    }

    showing = wanted
  }

  (ticks, fallen)
}

fn model_flaps(drum: Str, from: u8, to: u8) -> Int {
  start = drum.bytes.find(from) else panic("it's on the drum")
  drum.repeat(2).bytes[start..].find(to) else panic("it's on the drum")
}

test "a countdown reverses the drum" {
  sample = sample_with_drum("5\n4\n3\n2\n1", "12345")
  expect sample.alphabets.items[0].spell(plan(sample, 1).items[0].from_home()) == " 54321"
}

test "an order that can't be beaten is left alone" {
  expect plan(Sample.parse("A\nB\nC"), 1) == drums_of(37)
}

test "of two orders that take the same time, the one that drops fewer flaps is chosen" {
  // A change to three different cards takes three ticks in any order.
  sample = sample_with_drum("ABCCC", "ABC")
  expect sample_effort(drums_of(4), sample, 5) == Effort { ticks: 3, flaps: 12 }
  expect sample_effort(plan(sample, 5), sample, 5) == Effort { ticks: 3, flaps: 8 }
}

test "drums of one or two cards have only one order" {
  expect plan(sample_with_drum(" ", ""), 1).items[0].from_home() == [0]
  expect plan(sample_with_drum("X", "X"), 1).items[0].from_home() == [0, 1]
}

test "the order of appearance takes a kind's drums in turn, and leaves spare cards last" {
  sample = sample_on("aba", "D1 \nB2E\nD1A", [('a', "ABCDE")])
  expect sample.alphabets.items[0].spell(order_of_appearance(sample, 0).from_home()) == " DBEAC"
}

test "a search that leaps still stops only when no swap helps" {
  // This search creeps for long enough to leap. The stray card in front makes the leap fall short.
  var cards = consecutive_characters(0x21, 90), rng = random.new(1)
  rng.shuffle(edit cards)
  sample = sample_on("a", "{cards[30]}\n{cards.join("\n")}")
  goal = Goal { is_careful: each(false, true) }
  chosen = search(goal, sample.original_orders(), sample, 8)
  least = goal.rank(goal.score(chosen, sample, 8))
  expect least
    < goal.rank(goal.score(chosen.with_item(0, order_of_appearance(sample, 0)), sample, 8))
  for a in 0..=cards.size {
    for b in 0..a {
      swapped = chosen.with_item(0, after_move(chosen.items[0], u8(a), :trade(u8(b))))
      expect least <= goal.rank(goal.score(swapped, sample, 8))
    }
  }
}

test "by a model's clock, the plan is no slower, and no swap would speed it up" (
  words: List<Word>,
  motors: FewMotors,
) {
  sample = small_sample(words)
  chosen = plan(sample, motors)
  drum = sample.alphabets.items[0].spell(chosen.items[0].from_home())
  expect drum.bytes.sorted() == small_drum.bytes

  ticks = model_ticks(drum, words, motors)
  expect ticks == sample_effort(chosen, sample, motors).ticks
  expect ticks <= model_ticks(small_drum, words, motors)
  for i in 0..drum.size {
    for j in 0..i {
      var swapped = copy drum.bytes
      swapped.swap(i, j)
      expect ticks <= model_ticks(swapped.utf8_lossy(), words, motors)
    }
  }
}

test "by a model's clock, no swap within any kind helps the whole sign" (
  words: List<Word>,
  kinds: [KindNumber; 5],
  motors: FewMotors,
) {
  sample = mixed_sample(words, kinds)
  chosen = plan(sample, motors)
  drums = spelled_drums(sample, chosen)
  originals = spelled_drums(sample, sample.original_orders())
  expect drums.map(drum => drum.bytes.sorted()) == originals.map(drum => copy drum.bytes)

  effort = model_effort(drums, words, motors)
  expect effort == sample_effort(chosen, sample, motors).rank()
  expect effort <= model_effort(originals, words, motors)
  for nearby in one_swap_away(drums, kinds) { expect effort <= model_effort(nearby, words, motors) }
}

// Returns the five drums as they'd be after each swap of two cards within one kind.
fn one_swap_away(drums: [Text], kinds: [KindNumber; 5]) -> List<List<Text>> {
  var found = List<List<Text>>()
  for column, drum in drums {
    for i in 0..drum.size {
      for j in 0..i {
        var swapped = copy drum.bytes
        swapped.swap(i, j)
        found.push(List.filled_by(5, at => {
          if kinds[at] == kinds[column] { swapped.utf8_lossy() } else { drums[at] }
        }))
      }
    }
  }

  found
}

fn spelled_drums(sample: Sample, orders: Orders) -> List<Text> {
  List.filled_by(5, drum => sample.alphabets.at(drum).spell(orders.at(drum).from_home()))
}

fn careful_cards(text: Str, drum: Str) -> Text {
  sample = sample_with_drum(text, drum)
  sample.alphabets.items[0].spell(plan(sample, 8, is_careful: true).items[0].from_home()[1..])
}

test "a careful plan puts the commonest card first, though another order is faster" {
  expect careful_cards("C\nB\nB", "ABC") == "BCA"
}

test "between equal risks, a careful plan takes less time, and then fewer flaps" {
  // BA takes five ticks and not six, though it drops eleven flaps and not ten.
  expect careful_cards("  B\nAB\n  A", each("AB", "BA")) == "BA"

  // Both take three ticks, and BA drops four flaps and not five.
  expect careful_cards("A\n B", each("AB", "BA")) == "BA"
}

test "with no gain, a careful plan leaves the originals" {
  expect careful_cards("AB\nBA\nAA", "AB") == "AB"
  expect careful_cards(" ", "CBA") == "CBA"
  expect careful_cards(" ", "") == ""
}

test "a careful plan is never slower than the originals, even for less risk" {
  // BA has a risk of 4 and not 5, but takes four ticks and not two.
  expect careful_cards("A\nB\nB", "AB") == "AB"

  // CAB has the least risk, but takes five ticks and not three. The unused card can still move.
  expect careful_cards("A\nC\nC", "ABC") == "ACB"
}

test "a careful plan passes through slower orders on its way to the least risk" {
  sample = sample_with_drum("AB\nAD\nED", "ABCDE")
  expect sample_risk(plan(sample, 8, is_careful: true), sample) == 2 * 1 + 2 * 2 + 3 + 4
}

test "a careful plan that's held back by time has no more risk than the fastest" {
  sample = sample_with_drum(each("AD\nCA\nCD\nDD", "BB\nAD\nDA\nDB"), "ABCDE")
  expect sample_risk(plan(sample, 8, is_careful: true), sample)
    <= sample_risk(plan(sample, 8), sample)
}

fn model_risk(drums: [Text], words: [Word]) -> Int {
  words.sum(word => List.filled_by(5, i => model_flaps(drums[i], ' ', spell(word)[i])).sum())
}

test "by a model, a careful plan is no riskier and no slower, and no swap in that time helps" (
  words: List<Word>,
  kinds: [KindNumber; 5],
  has_spare_cards: Bool,
  motors: FewMotors,
) {
  sample = mixed_sample(words, kinds, has_spare_cards)
  drums = spelled_drums(sample, plan(sample, motors, is_careful: true))
  originals = spelled_drums(sample, sample.original_orders())
  expect drums.map(drum => drum.bytes.sorted()) == originals.map(drum => drum.bytes.sorted())

  max_ticks = model_effort(originals, words, motors).0
  (risk, effort) = (model_risk(drums, words), model_effort(drums, words, motors))
  expect effort.0 <= max_ticks
  expect drums == originals
    or (risk, effort) < (model_risk(originals, words), model_effort(originals, words, motors))
  expect risk <= model_risk(spelled_drums(sample, plan(sample, motors)), words)
  for nearby in one_swap_away(drums, kinds) {
    nearby_effort = model_effort(nearby, words, motors)
    expect nearby_effort.0 > max_ticks
      or (risk, effort) <= (model_risk(nearby, words), nearby_effort)
  }
}
