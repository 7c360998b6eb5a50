// How long a sign takes to change when no flap is missed, worked out without simulating it.
import ./order { Card, Orders }
import ./sample { Sample }

// In one tick, each motor that's powered drops one flap.
pub const tick_time = 50ms

// When a sample is performed, each message stays up this long. It's no part of a settling time.
pub const pause_ticks = 24

pub type MotorLimit = Int where it >= 1, "must be at least 1"

pub data Effort { ticks: Int = 0, flaps: Int = 0 }

// Fewer flaps break a tie, as they mean less wear. They also lead a search across level ground.
pub fn Effort.rank(self) -> (Int, Int) { (@ticks, @flaps) }

pub fn Effort.add(edit self, more: Effort) {
  @ticks += more.ticks
  @flaps += more.flaps
}

// A change lasts until the drum with the longest way to go has arrived, and until the motors have
// had time to drop every flap. No schedule can be faster, and the controller's is this fast.
pub fn fewest_ticks(longest: Int, flaps: Int, motors: MotorLimit) -> Int {
  claim result >= longest and result * motors >= flaps
  claim result == longest or (result - 1) * motors < flaps

  max(longest, flaps.ceil_div(motors))
}

pub fn change_effort(orders: Orders, from: [Card], to: [Card], motors: MotorLimit) -> Effort {
  require from.size == to.size
  claim result.ticks == change_ticks(journeys(orders, from, to), motors)

  var longest = 0, flaps = 0
  for drum in 0..from.size {
    invariant flaps == journeys(orders, from, to)[..drum].sum()
    invariant longest == largest(journeys(orders, from, to)[..drum])

    distance = orders.at(drum).distance(from[drum], to[drum])
    longest = max(longest, distance)
    flaps += distance
  }

  Effort { ticks: fewest_ticks(longest, flaps, motors), flaps }
}

// Returns the effort of showing each message in turn, starting from a blank sign.
pub fn sample_effort(orders: Orders, sample: Sample, motors: MotorLimit) -> Effort {
  claim result.ticks == total_ticks(orders, sample.screens, motors)

  var total = Effort {}
  for next in 1..sample.screens.size {
    total.add(change_effort(orders, sample.screens[next - 1], sample.screens[next], motors))
  }

  total
}

pub spec fn total_ticks(orders: Orders, screens: [List<Card>], motors: MotorLimit) -> Int {
  if screens.size < 2 { return 0 }
  last = screens.size - 1
  total_ticks(orders, screens[..last], motors)
    + change_ticks(journeys(orders, screens[last - 1], screens[last]), motors)
}

pub spec fn change_ticks(distances: [Int], motors: MotorLimit) -> Int {
  max(largest(distances), distances.sum().ceil_div(motors))
}

// How far each drum has to turn.
pub spec fn journeys(orders: Orders, from: [Card], to: [Card]) -> [Int] {
  range_list(0, min(from.size, to.size))
    .map(drum => orders.item_for(drum).distance(from[drum], to[drum]))
}

pub spec fn largest(distances: [Int]) -> Int {
  claim result >= 0 and every distance in distances { distance <= result }
  claim result == 0 or any distance in distances { distance == result }

  last = distances.last() else return 0
  max(largest(distances[..distances.size - 1]), last)
}
