// Times many orders for one kind of drum at once, with one order in each lane of a vector. The
// planner spends nearly all of its time here.
import parallel
import cpu/simd512
import ./layout { Kind }
import ./moves { Move, Places, lanes, side_by_side }
import ./order { Card, CardCount, Order, Orders }
import ./sample { Sample }
import ./timing { Effort, MotorLimit, fewest_ticks }

const drums_per_block = 256    // The flaps of this many journeys fit in a u16.
const drums_per_part = 16_384  // Less work than this isn't worth another thread.

// What one kind's drums can do in a change before they hold up the other kinds: how far any one of
// them can turn, and how many flaps the motors have time for.
data Slack { longest: Size, flaps: Size }

// No lane's journey is longer than this can be, so any more slack would change nothing.
fn Slack.free_journey(self) -> u8 { u8(min(@longest, u8.max_value())) }

pub type Scorer {
  screens: [List<Card>],
  motors: MotorLimit,
  size: CardCount,
  drums: List<u32>,     // Those of this kind.
  others: Effort,       // That of the other kinds alone. They keep their orders, so it's fixed.
  slacks: List<Slack>,  // What they leave in each change.
}

pub fn Scorer.new(orders: Orders, kind: Kind, sample: Sample, limit: MotorLimit) -> Scorer {
  var drums_by_kind = List.filled(orders.items.size, List<u32>())
  for drum in 0..sample.drum_count { drums_by_kind[orders.kind_of(drum)].push(u32(drum)) }
  drums = replace(edit drums_by_kind[kind], [])

  motors = min(limit, sample.drum_count)  // No more than that can ever run.
  screens = sample.screens[..]
  var others = Effort {}, slacks = List<Slack>()
  for change in 0..sample.messages().size {
    var longest = 0, flaps = 0
    for other, order in orders.items {
      for drum in drums_by_kind[other] {
        distance = order.distance(screens[change][drum], screens[change + 1][drum])
        longest = max(longest, distance)
        flaps += distance
      }
    }

    ticks = fewest_ticks(longest, flaps, motors)
    others.add(Effort { ticks, flaps })
    slacks.push(Slack { longest: ticks, flaps: ticks * motors - flaps })
  }

  Scorer { screens, motors, size: orders.items[kind].size, drums, others, slacks }
}

// Returns what `timing.sample_effort` would if the kind had the order after each of these moves.
pub fn Scorer.efforts(self, order: Order, card: Card, moves: [Move]) -> List<Effort> {
  require order.size == @size

  var found = List<Effort>()
  for batch in moves.chunks(lanes) {
    found.extend(@batch_efforts(side_by_side(order, card, batch))[..batch.size])
  }

  found
}

fn Scorer.batch_efforts(self, places: Places) -> [Effort; lanes] {
  changes = @slacks.size
  changes_per_part = drums_per_part.ceil_div(@drums.size)
  parts = parallel.filled_by(changes.ceil_div(changes_per_part), part => {
    (start, end) = (part * changes_per_part, min((part + 1) * changes_per_part, changes))
    if @drums.size <= drums_per_block {
      @narrow_efforts(places, start, end)
    } else {
      @wide_efforts(places, start, end)
    }
  })

  var totals = [@others; lanes]
  for part in parts {
    for lane in 0..lanes { totals[lane].add(part[lane]) }
  }

  totals
}

// Returns what a kind of few drums adds to the others' effort. It all stays in 16-bit lanes, since
// dividing a lane at a time would take far longer than the drums do.
simd fn Scorer.narrow_efforts(self, places: Places, start: Int, end: Int) -> [Effort; lanes] {
  // A change's flaps fit in a u16, so any more motors or free flaps would change nothing.
  motors = u16(min(@motors, u16.max_value()))
  reciprocal = u16.max_value() / motors
  changes_per_block = drums_per_block / @drums.size
  var totals = [Effort {}; lanes]
  for first in start..end by changes_per_block {
    var block_ticks = [u16(0); lanes], block_flaps = [u16(0); lanes]
    for change in first..min(first + changes_per_block, end) {
      (longest, flaps) = @load(places, change, @drums)
      free_journey = @slacks[change].free_journey()
      free_flaps = u16(min(@slacks[change].flaps, u16.max_value()))
      for lane in 0..lanes {
        for_drums = max(longest[lane], free_journey) - free_journey
        for_motors = ticks_to_drop(max(flaps[lane], free_flaps) - free_flaps, motors, reciprocal)
        block_ticks[lane] += max(u16(for_drums), for_motors)
      }

      for lane in 0..lanes { block_flaps[lane] += flaps[lane] }
    }

    for lane in 0..lanes {
      totals[lane].add(Effort { ticks: block_ticks[lane], flaps: block_flaps[lane] })
    }
  }

  totals
}

// Vectors can't divide, so this multiplies, and then makes up for what was rounded off.
inline fn ticks_to_drop(flaps: u16, motors: u16, reciprocal: u16) -> u16 {
  proved require motors >= 1 and reciprocal == u16.max_value() / motors
  claim result == flaps.ceil_div(motors)

  estimate = u16((u32(flaps) * u32(reciprocal)) >> 16)
  left = flaps - estimate * motors
  estimate + u16(left > 0) + u16(left > motors)
}

// Returns what a kind of any number of drums adds to the others' effort.
simd fn Scorer.wide_efforts(self, places: Places, start: Int, end: Int) -> [Effort; lanes] {
  simd512.enable()  // The narrow version gets this without asking.

  var totals = [Effort {}; lanes]
  for change in start..end {
    slack = @slacks[change]
    free_journey = slack.free_journey()
    var longest = [free_journey; lanes], flaps = [0; lanes]
    for block in @drums.chunks(drums_per_block) {
      (block_longest, block_flaps) = @load(places, change, block)
      for lane in 0..lanes { longest[lane] = max(longest[lane], block_longest[lane]) }
      for lane in 0..lanes { flaps[lane] += block_flaps[lane] }
    }

    for lane in 0..lanes {
      ticks = fewest_ticks(longest[lane] - free_journey, flaps[lane] - slack.flaps, @motors)
      totals[lane].add(Effort { ticks, flaps: flaps[lane] })
    }
  }

  totals
}

// Returns the longest journey of a block's drums in one change, and their flaps.
inline fn Scorer.load(
  self,
  places: Places,
  change: Int,
  block: [u32],
) -> ([u8; lanes], [u16; lanes]) {
  from = @screens[change]
  to = @screens[change + 1]
  var longest = [u8(0); lanes], flaps = [u16(0); lanes]
  for drum in block {
    journey = distances(places[from[drum]], places[to[drum]], @size)
    for lane in 0..lanes { longest[lane] = max(longest[lane], journey[lane]) }
    for lane in 0..lanes { flaps[lane] += journey[lane] }
  }

  (longest, flaps)
}

// This works modulo 256, which is exact, since a distance is less than that.
inline fn distances(from: [u8; lanes], to: [u8; lanes], size: CardCount) -> [u8; lanes] {
  var flaps = [u8(0); lanes]
  for lane in 0..lanes {
    flaps[lane] = to[lane] -% from[lane] +% if to[lane] < from[lane] { u8.wrap(size) } else { 0 }
  }

  flaps
}
