// Times many orders for one kind of drum at once, with one order in each lane of a vector. The
// planner spends nearly all of its time here.
import parallel
import ./layout { Kind }
import ./order { Card, CardCount, Order, Orders, max_cards }
import ./sample { Sample }
import ./timing { Effort, MotorLimit, fewest_ticks }

const lanes = 32
const drums_per_block = 256    // The flaps of this many drums fit in a u16.
const drums_per_part = 16_384  // Less work than this isn't worth another thread.

// Each card's place in each lane's order.
type Places = [[u8; lanes]; max_cards]

// What some of the drums have to do in one change.
data Load { longest: u8 = 0, flaps: Int = 0 }

pub type Scorer {
  screens: [List<Card>],
  motors: MotorLimit,
  size: CardCount,
  drums: List<u32>,         // Those of this kind.
  other_loads: List<Load>,  // For each change. The other kinds keep their orders, so it's fixed.
}

pub fn Scorer.new(orders: Orders, kind: Kind, sample: Sample, motors: MotorLimit) -> Scorer {
  var drums_by_kind = List.filled(orders.items.size, List<u32>())
  for drum in 0..sample.drum_count { drums_by_kind[orders.layout.kind_of(drum)].push(u32(drum)) }
  drums = replace(edit drums_by_kind[kind], [])

  screens = sample.screens[..]
  other_loads = List.filled_by(sample.messages().size, change => {
    var load = Load {}
    for other, order in orders.items {
      for drum in drums_by_kind[other] {
        distance = order.distance(screens[change][drum], screens[change + 1][drum])
        load = Load { longest: max(load.longest, u8(distance)), flaps: load.flaps + distance }
      }
    }

    load
  })

  Scorer { screens, motors, size: orders.items[kind].size, drums, other_loads }
}

// Returns what `timing.sample_effort` would if the kind had each of these orders.
pub fn Scorer.efforts(self, orders: [Order]) -> List<Effort> {
  require orders.all(order => order.size == @size)

  var found = List<Effort>()
  for batch in orders.chunks(lanes) {
    found.extend(@batch_efforts(side_by_side(batch))[..batch.size])
  }

  found
}

fn side_by_side(orders: [Order]) -> Places {
  var places = [[u8(0); lanes]; max_cards]
  for lane, order in orders {
    for card in 0..order.size { places[card][lane] = order.places[card] }
  }

  places
}

fn Scorer.batch_efforts(self, places: Places) -> [Effort; lanes] {
  changes = @other_loads.size
  changes_per_part = drums_per_part.ceil_div(@drums.size)
  parts = parallel.filled_by(changes.ceil_div(changes_per_part), part => {
    @part_efforts(places, part * changes_per_part, min((part + 1) * changes_per_part, changes))
  })

  var totals = [Effort {}; lanes]
  for part in parts {
    for lane in 0..lanes { totals[lane].add(part[lane]) }
  }

  totals
}

simd fn Scorer.part_efforts(self, places: Places, start: Int, end: Int) -> [Effort; lanes] {
  var totals = [Effort {}; lanes]
  for change in start..end {
    from = @screens[change]
    to = @screens[change + 1]
    others = @other_loads[change]
    var longest = [others.longest; lanes], flaps = [others.flaps; lanes]
    for block in @drums.chunks(drums_per_block) {
      var block_flaps = [u16(0); lanes]
      for drum in block {
        journey = distances(places[from[drum]], places[to[drum]], @size)
        for lane in 0..lanes { longest[lane] = max(longest[lane], journey[lane]) }
        for lane in 0..lanes { block_flaps[lane] += journey[lane] }
      }

      for lane in 0..lanes { flaps[lane] += block_flaps[lane] }
    }

    for lane in 0..lanes {
      ticks = fewest_ticks(longest[lane], flaps[lane], @motors)
      totals[lane].add(Effort { ticks, flaps: flaps[lane] })
    }
  }

  totals
}

// This works modulo 256, which is exact, since a distance is less than that.
inline fn distances(from: [u8; lanes], to: [u8; lanes], size: CardCount) -> [u8; lanes] {
  var flaps = [u8(0); lanes]
  for lane in 0..lanes {
    flaps[lane] = to[lane] -% from[lane] +% if to[lane] < from[lane] { u8.wrap(size) } else { 0 }
  }

  flaps
}
