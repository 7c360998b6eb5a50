import bytes
import random
import ./helpers { FewMotors, Word, drums_of, shuffled_order, small_sample }
import ./layout { ByKind, Layout }
import ./order { CardCount, Order }
import ./planner
import ./timing

test "without slips, each message appears in exactly the planned time" (
  words: List<Word>,
  motors: FewMotors,
) {
  sample = small_sample(words)
  orders = planner.plan(sample, motors)
  var sign = Sign.new(orders, sample.drum_count, motors, Faults {})
  for message in sample.messages() {
    planned = timing.change_effort(orders, sign.showing(), message, motors)
    change = sign.show(message, (_, _) => {})
    expect sign.showing() == message
    expect change.ticks == planned.ticks and change.fallen_flaps == planned.flaps
    expect change.missed_flaps == 0 and change.slips_corrected == 0
  }
}

test "a large sign keeps to the planned time" {
  cards = each(2, 40, 256)
  motors = each(1, 7, 99, 100, Int.max_value())
  orders = drums_of(cards)
  var sign = Sign.new(orders, 100, motors, Faults {}), rng = random.new(cards)
  for _ in 0..3 {
    message = List.filled_by(100, _ => u8(rng.below(cards)))
    planned = timing.change_effort(orders, sign.showing(), message, motors)
    expect sign.show(message, (_, _) => {}).ticks == planned.ticks
    expect sign.showing() == message
  }
}

// There are four kinds, and the last row repeats on a sign of more than six drums.
fn mixed_drums(sizes: [CardCount; 4]) -> Orders {
  ByKind(Layout.parse("aab/cdb"), sizes.map(size => Order.original(size)))
}

test "a sign of several kinds keeps to the planned time, in any orders" (
  sizes: [CardCount; 4],
  motors: FewMotors,
  seed: Int,
) {
  var rng = random.new(seed)
  orders = mixed_drums(sizes).map(order => shuffled_order(order.size, seed: rng.below(1 << 62)))
  var sign = Sign.new(orders, 12, motors, Faults {})
  for _ in 0..3 {
    message = List.filled_by(12, drum => u8(rng.below(orders.at(drum).size)))
    planned = timing.change_effort(orders, sign.showing(), message, motors)
    change = sign.show(message, (_, _) => {})
    expect sign.showing() == message
    expect change.ticks == planned.ticks and change.fallen_flaps == planned.flaps
  }
}

type FewCards = Int where 1 <= it <= 6

test "with slips, a passer-by sees every rule kept" (
  words: List<Word>,
  kind_sizes: [FewCards; 4],
  motors: FewMotors,
  seed: Int,
) {
  [a, b, c, d] = kind_sizes
  (orders, sizes) =
    each((drums_of(6), [FewCards(6); 5]), (mixed_drums([a, b, c, d]), [a, a, b, c, d]))
  var sign = Sign.new(orders, 5, motors, Faults { slip_rate: 0.3, seed })
  for letters in small_sample(words).messages() {
    message = List.filled_by(5, drum => u8(Int(letters[drum]) % sizes[drum]))
    var seen = sign.showing(), flaps = 0, peak_motors = 0

    // Whether each drum has been home during this change, and has missed nothing since.
    var is_trusted = [false; 5], was_seeking = [false; 5], was_home = [false; 5]
    change = sign.show(message, (now, _) => {
      expect now.mechanism.powered.size <= motors
      peak_motors = max(peak_motors, now.mechanism.powered.size)
      for drum, card in now.showing() {
        is_powered = now.mechanism.powered.has(u32(drum))
        expect sizes[drum] > 1 or not is_powered
        if card != seen[drum] {
          expect is_powered and card == (Int(seen[drum]) + 1) % sizes[drum]
          flaps += 1
          if card == blank { (is_trusted[drum], was_home[drum]) = (true, true) }
        } else if is_powered {
          is_trusted[drum] = false
        }

        if now.controller.drums[drum].is_seeking { was_seeking[drum] = true }
      }

      seen = now.showing()
    })

    expect change.fallen_flaps == flaps and change.peak_motors == peak_motors
    expect change.slips_corrected == was_seeking.count(it => it)
    for drum in 0..5 {
      if was_seeking[drum] { expect was_home[drum] }
      if is_trusted[drum] { expect seen[drum] == message[drum] }
    }
  }
}

test "flaps are missed at about the rate that's asked for" {
  var sign = Sign.new(drums_of(101), 100, 8, Faults { slip_rate: 0.1 })
  change = sign.show([100; 100], (_, _) => {})
  expect 900 <= change.missed_flaps <= 1100
  expect change.fallen_flaps + change.missed_flaps == 10_000
  expect change.peak_motors == 8
}

test "a drum takes four bytes, and four more while it's queued" {
  orders = each(drums_of(40), mixed_drums([2, 11, 40, 256]))
  var resting = List<Int>(), turning = List<Int>()
  for drum_count in [1024, 2048] {
    var sign = Sign.new(orders, drum_count, 8, Faults {})
    resting.push(bytes.memory_size(sign) else panic("a sign can be measured"))
    sign.controller.aim(List.filled(drum_count, u8(1)))
    turning.push(bytes.memory_size(sign) else panic("a sign can be measured"))
  }

  expect resting[1] - resting[0] == 4 * 1024
  expect turning[1] - turning[0] == 8 * 1024
}
