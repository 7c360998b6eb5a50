// Times many orders for one kind of drum at once, with one order in each lane of a vector. The
// planner spends nearly all of its time here. Its two hot loops each ask for an AVX-512 version,
// since the compiler only makes one unasked for some loops, and they're much slower without it.
import parallel
import cpu/simd512
import ./layout { Kind }
import ./moves { Move }
import ./order { Card, CardCount, Order, Orders, max_cards }
import ./sample { Sample }
import ./timing { Effort, MotorLimit, fewest_ticks }

const lanes = 32               // This many u16s fill a 512-bit vector.
const drums_per_block = 256    // The flaps of this many journeys fit in a u16.
const drums_per_part = 16_384  // Less work than this isn't worth another thread.

// Each lane has the `indexes` of one order. They're stored by card, so that a single read gives a
// card's index in all of the orders.
type LaneIndexes = [[u8; lanes]; max_cards]

// What one kind's drums can do in a change before they hold up the other kinds: how far any one of
// them can turn, and how many flaps the motors have time for.
data Slack { longest: Size, flaps: Size }

// The ticks that a kind adds to a change, which are those for whatever exceeds the slack.
// `narrow_efforts` and `wide_efforts` work this out in different ways, and each proves that it
// does.
spec fn Slack.added_ticks(self, longest: Int, flaps: Int, motors: MotorLimit) -> Int {
  max(0, max(longest - @longest, (flaps - @flaps).ceil_div(motors)))
}

// No lane's journey is longer than this can be, so any more slack would change nothing.
fn Slack.free_journey(self) -> u8 { u8(min(@longest, u8.max_value())) }

pub type Scorer {
  screens: [List<Card>],
  motors: MotorLimit,
  size: CardCount,
  drums: List<u32>,     // Those of this kind.
  others: Effort,       // That of the other kinds alone. They keep their orders, so it's fixed.
  slacks: List<Slack>,  // What they leave in each change.
}

pub fn Scorer.new(orders: Orders, kind: Kind, sample: Sample, limit: MotorLimit) -> Scorer {
  var drums_by_kind = List.filled(orders.items.size, List<u32>())
  for drum in 0..sample.drum_count { drums_by_kind[orders.kind_of(drum)].push(u32(drum)) }

  motors = min(limit, sample.drum_count)  // No more than that can ever run.
  screens = sample.screens[..]
  var others = Effort {}, slacks = List<Slack>()
  for change in 0..sample.messages().size {
    var longest = 0, flaps = 0
    for other, order in orders.items {
      if other == kind { continue }
      for drum in drums_by_kind[other] {
        distance = order.distance(screens[change][drum], screens[change + 1][drum])
        longest = max(longest, distance)
        flaps += distance
      }
    }

    ticks = fewest_ticks(longest, flaps, motors)
    others.add(Effort { ticks, flaps })
    slacks.push(Slack { longest: ticks, flaps: ticks * motors - flaps })
  }

  drums = drums_by_kind.swap_remove(kind)
  Scorer { screens, motors, size: orders.items[kind].size, drums, others, slacks }
}

// Returns what `timing.sample_effort` would if the kind had the order after each of these moves.
pub fn Scorer.efforts(self, order: Order, card: Card, moves: [Move]) -> List<Effort> {
  require order.size == @size

  var found = List<Effort>()
  for batch in moves.chunks(lanes) {
    found.extend(@batch_efforts(side_by_side(order, card, batch))[..batch.size])
  }

  found
}

// Gives each move a lane, which has the order after that move. Each ring starts where the card
// began.
simd fn side_by_side(order: Order, card: Card, moves: [Move]) -> LaneIndexes {
  require moves.size <= lanes

  var passed = [u8(0); lanes]
  for lane, move in moves {
    if move is :carry(count) { passed[lane] = count }
  }

  // Each card that's passed goes back by one.
  var indexes = [[u8(0); lanes]; max_cards]
  for other in 0..order.size {
    if other == card { continue }
    index = u8(order.distance(card, u8(other)))
    for lane in 0..lanes { indexes[other][lane] = index - u8(index <= passed[lane]) }
  }

  indexes[card] = passed
  for lane, move in moves {
    if move is :trade(other) {
      (indexes[card][lane], indexes[other][lane]) = (indexes[other][lane], 0)
    }
  }

  indexes
}

fn Scorer.batch_efforts(self, indexes: LaneIndexes) -> [Effort; lanes] {
  changes = @slacks.size
  changes_per_part = drums_per_part.ceil_div(@drums.size)
  parts = parallel.filled_by(changes.ceil_div(changes_per_part), part => {
    (start, end) = (part * changes_per_part, min((part + 1) * changes_per_part, changes))
    if @drums.size <= drums_per_block {
      @narrow_efforts(indexes, start, end)
    } else {
      @wide_efforts(indexes, start, end)
    }
  })

  var totals = [@others; lanes]
  for part in parts {
    for lane in 0..lanes { totals[lane].add(part[lane]) }
  }

  totals
}

// Returns what a kind of few drums adds to the others' effort. It all stays in 16-bit lanes, since
// dividing a lane at a time would take far longer than the drums do.
simd fn Scorer.narrow_efforts(self, indexes: LaneIndexes, start: Int, end: Int) -> [Effort; lanes] {
  simd512.enable()

  // A change's flaps fit in a u16, so any more motors or free flaps would change nothing.
  motors = u16(min(@motors, u16.max_value()))
  reciprocal = u16.max_value() / motors
  changes_per_block = drums_per_block / @drums.size
  var totals = [Effort {}; lanes]
  for first in start..end by changes_per_block {
    var block_ticks = [u16(0); lanes], block_flaps = [u16(0); lanes]
    for change in first..min(first + changes_per_block, end) {
      (longest, flaps) = @block_journeys(indexes, change, @drums)
      free_journey = @slacks[change].free_journey()
      free_flaps = u16(min(@slacks[change].flaps, u16.max_value()))

      // These lanes can't go below 0, so each excess over the slack stops there.
      for lane in 0..lanes {
        for_drums = max(longest[lane], free_journey) - free_journey
        for_motors = ticks_to_drop(max(flaps[lane], free_flaps) - free_flaps, motors, reciprocal)
        ticks = max(u16(for_drums), for_motors)

        // This agrees with `wide_efforts`.
        prove ticks == @slacks[change].added_ticks(longest[lane], flaps[lane], @motors)
        block_ticks[lane] += ticks
      }

      for lane in 0..lanes { block_flaps[lane] += flaps[lane] }
    }

    for lane in 0..lanes {
      totals[lane].add(Effort { ticks: block_ticks[lane], flaps: block_flaps[lane] })
    }
  }

  totals
}

// Vectors can't divide, so this multiplies, and then makes up for what was rounded off.
inline fn ticks_to_drop(flaps: u16, motors: u16, reciprocal: u16) -> u16 {
  proved require motors >= 1 and reciprocal == u16.max_value() / motors
  claim result == flaps.ceil_div(motors)

  estimate = u16((u32(flaps) * u32(reciprocal)) >> 16)
  left = flaps - estimate * motors
  estimate + u16(left > 0) + u16(left > motors)
}

// Returns what a kind of any number of drums adds to the others' effort.
simd fn Scorer.wide_efforts(self, indexes: LaneIndexes, start: Int, end: Int) -> [Effort; lanes] {
  simd512.enable()

  var totals = [Effort {}; lanes]
  for change in start..end {
    slack = @slacks[change]
    free_journey = slack.free_journey()
    var longest = [free_journey; lanes], flaps = [0; lanes]
    for block in @drums.chunks(drums_per_block) {
      (block_longest, block_flaps) = @block_journeys(indexes, change, block)
      for lane in 0..lanes { longest[lane] = max(longest[lane], block_longest[lane]) }
      for lane in 0..lanes { flaps[lane] += block_flaps[lane] }
    }

    // The excess of flaps may be below 0, but not that of `longest`, which began at the slack.
    for lane in 0..lanes {
      ticks = fewest_ticks(longest[lane] - free_journey, flaps[lane] - slack.flaps, @motors)

      // This agrees with `narrow_efforts`.
      prove ticks == slack.added_ticks(longest[lane], flaps[lane], @motors)
      totals[lane].add(Effort { ticks, flaps: flaps[lane] })
    }
  }

  totals
}

// Returns the longest journey of a block's drums in one change, and their flaps.
inline fn Scorer.block_journeys(
  self,
  indexes: LaneIndexes,
  change: Int,
  block: [u32],
) -> ([u8; lanes], [u16; lanes]) {
  from = @screens[change]
  to = @screens[change + 1]
  var longest = [u8(0); lanes], flaps = [u16(0); lanes]
  for drum in block {
    journey = distances(indexes[from[drum]], indexes[to[drum]], @size)
    for lane in 0..lanes { longest[lane] = max(longest[lane], journey[lane]) }
    for lane in 0..lanes { flaps[lane] += journey[lane] }
  }

  (longest, flaps)
}

// This works modulo 256, which is exact, since a distance is less than that.
inline fn distances(from: [u8; lanes], to: [u8; lanes], size: CardCount) -> [u8; lanes] {
  var flaps = [u8(0); lanes]
  for lane in 0..lanes {
    flaps[lane] = to[lane] -% from[lane] +% if to[lane] < from[lane] { u8.wrap(size) } else { 0 }
  }

  flaps
}
