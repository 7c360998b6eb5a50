// Times many orders on a sample at once, with one order in each lane of a vector. The planner
// spends nearly all of its time here.
import parallel
import ./order { Card, CardCount, Order, max_cards }
import ./sample { Sample }
import ./timing { Effort, MotorLimit, fewest_ticks }

const lanes = 32
const drums_per_block = 256    // The flaps of this many drums fit in a u16.
const drums_per_part = 16_384  // Less work than this isn't worth another thread.

// Each card's place in each lane's order.
type Places = [[u8; lanes]; max_cards]

// Returns what `timing.sample_effort` would for each order.
pub fn efforts(orders: [Order], sample: Sample, motors: MotorLimit) -> List<Effort> {
  require orders.all(order => order.size == sample.alphabets.items[0].size())

  var found = List<Effort>()
  for batch in orders.chunks(lanes) {
    found.extend(batch_efforts(side_by_side(batch), sample, motors)[..batch.size])
  }

  found
}

fn side_by_side(orders: [Order]) -> Places {
  var places = [[u8(0); lanes]; max_cards]
  for lane, order in orders {
    for card in 0..order.size { places[card][lane] = order.places[card] }
  }

  places
}

fn batch_efforts(places: Places, sample: Sample, motors: MotorLimit) -> [Effort; lanes] {
  changes_per_part = drums_per_part.ceil_div(sample.drum_count)
  parts = parallel.filled_by(sample.messages().size.ceil_div(changes_per_part), part => {
    screens = sample.screens[part * changes_per_part..].first_items(changes_per_part + 1)
    part_efforts(places, sample.alphabets.items[0].size(), screens, motors)
  })

  var totals = [Effort {}; lanes]
  for part in parts {
    for lane in 0..lanes { totals[lane].add(part[lane]) }
  }

  totals
}

simd fn part_efforts(
  places: Places,
  size: CardCount,
  screens: [List<Card>],
  motors: MotorLimit,
) -> [Effort; lanes] {
  var totals = [Effort {}; lanes]
  for next in 1..screens.size {
    from = screens[next - 1]
    to = screens[next]
    var longest = [u8(0); lanes], flaps = [0; lanes]
    for start in 0..from.size by drums_per_block {
      var block_flaps = [u16(0); lanes]
      for drum in start..min(start + drums_per_block, from.size) {
        journey = distances(places[from[drum]], places[to[drum]], size)
        for lane in 0..lanes { longest[lane] = max(longest[lane], journey[lane]) }
        for lane in 0..lanes { block_flaps[lane] += journey[lane] }
      }

      for lane in 0..lanes { flaps[lane] += block_flaps[lane] }
    }

    for lane in 0..lanes {
      ticks = fewest_ticks(longest[lane], flaps[lane], motors)
      totals[lane].add(Effort { ticks, flaps: flaps[lane] })
    }
  }

  totals
}

// This works modulo 256, which is exact, since a distance is less than that.
inline fn distances(from: [u8; lanes], to: [u8; lanes], size: CardCount) -> [u8; lanes] {
  var flaps = [u8(0); lanes]
  for lane in 0..lanes {
    flaps[lane] = to[lane] -% from[lane] +% if to[lane] < from[lane] { u8.wrap(size) } else { 0 }
  }

  flaps
}
