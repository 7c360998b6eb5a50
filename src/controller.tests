import ./helpers { FewMotors, Word }
import ./layout { Layout }

const cards = 6

// Drums that miss a flap at each pulse whose number is listed.
type FakeMotors {
  sizes: List<CardCount>,
  places: List<u8>,
  misses: List<u8> = [],
  pulsed: List<DrumNumber> = [],
}

FakeMotors is Motors {
  fn pulse(edit self, drum: DrumNumber) -> Bool {
    @pulsed.push(drum)
    if @misses.any(miss => miss == @pulsed.size) { return false }
    @places[drum] = u8((Int(@places[drum]) + 1) % @sizes[drum])
    @places[drum] == 0
  }
}

type Rig { controller: Controller, motors: FakeMotors }

fn Rig.new(drum_count: Int, limit: Int, misses: [u8] = []) -> Rig {
  Rig {
    controller: Controller.new(drum_count, ByKind.uniform(cards), limit),
    motors: FakeMotors {
      sizes: List.filled(drum_count, cards),
      places: List.filled(drum_count, u8(0)),
      misses,
    },
  }
}

// Each drum is of a kind of its own.
fn Rig.mixed(sizes: [CardCount], limit: Int, misses: [u8] = []) -> Rig {
  layout = Layout.parse("abcde"[..sizes.size])
  Rig {
    controller: Controller.new(sizes.size, ByKind(layout, sizes), limit),
    motors: FakeMotors { sizes, places: List.filled(sizes.size, u8(0)), misses },
  }
}

// Returns the drums that were powered in each tick.
fn Rig.show(edit self, targets: [u8]) -> List<List<DrumNumber>> {
  var ticks = List<List<DrumNumber>>()
  @controller.aim(targets)
  while not @controller.is_complete() {
    start = @motors.pulsed.size
    with Motors = edit @motors { @controller.tick() }
    powered = @motors.pulsed[start..].sorted()
    expect 1 <= powered.size <= @controller.motor_limit
    expect Set.of(powered).size == powered.size
    ticks.push(powered)
  }

  ticks
}

test "drums start in reading order" {
  var rig = Rig.new(4, 2)
  expect rig.show([1, 2, 2, 1]) == [[0, 1], [1, 2], [2, 3]]
}

test "a drum that can't wait takes another's power" {
  var rig = Rig.new(3, 2)
  expect rig.show([2, 2, 2]) == [[0, 1], [0, 2], [1, 2]]
}

test "every change of four drums takes the fewest ticks possible" {
  limit = each(1..=4)
  for code in 0..cards.pow(4) {
    journeys = List.filled_by(4, drum => code / cards.pow(drum) % cards)
    var rig = Rig.new(4, limit)
    ticks = rig.show(journeys.map(flaps => u8(flaps))).size
    expect ticks == journeys.max() or (ticks - 1) * limit < journeys.sum()
    expect rig.motors.places.map(place => Int(place)) == journeys
  }
}

test "a slip goes unseen until home is due, and is then corrected" {
  var rig = Rig.new(1, 1, misses: [2, 3])
  expect rig.show([4]).size == 4
  expect rig.motors.places == [2] and rig.controller.slips_detected == 0

  expect rig.show([1]).size == 5
  expect rig.motors.places == [1] and rig.controller.slips_detected == 1
}

test "a drum that's stuck keeps the message from completing" {
  var rig = Rig.new(1, 1, misses: List.filled_by(200, i => u8(6 + i)))
  _ = rig.show([5])
  expect rig.show([0]).size == 201
  expect rig.motors.places == [0]
}

test "whatever has slipped, sending every drum home puts it there" (
  words: List<Word>,
  limit: FewMotors,
  misses: List<u8>,
) {
  var rig = Rig.new(5, limit, misses)
  for word in words { _ = rig.show(word.map(letter => u8(letter))) }
  _ = rig.show([0; 5])
  expect rig.motors.places == [0; 5]
  expect rig.controller.flaps_left == 0
}

test "each drum looks for home after a turn of its own" {
  // The small drum misses its first flap, and the large one its second.
  var rig = Rig.mixed([3, 9], 1, misses: [1, 4])
  _ = rig.show([2, 2])
  expect rig.motors.places == [1, 1] and rig.controller.slips_detected == 0

  expect rig.show([1, 4]).size == 3 + 2
  expect rig.motors.places == [1, 3] and rig.controller.slips_detected == 1

  expect rig.show([1, 1]).size == 7
  expect rig.motors.places == [1, 1] and rig.controller.slips_detected == 2
}

test "a large drum isn't kept waiting behind small ones" {
  var rig = Rig.mixed([2, 2, 2, 256], 2)
  expect rig.show([1, 1, 1, 255]).size == 255
}

test "drums of any sizes take the fewest ticks possible" (
  sizes: [CardCount; 5],
  changes: [[u8; 5]; 3],
  limit: FewMotors,
) {
  var rig = Rig.mixed(sizes, limit)
  for change in changes {
    targets = List.filled_by(5, drum => u8(Int(change[drum]) % sizes[drum]))
    journeys = List.filled_by(
      5,
      drum => (Int(targets[drum]) - rig.motors.places[drum]).floor_mod(sizes[drum]),
    )
    ticks = rig.show(targets).size
    expect ticks == journeys.max() or (ticks - 1) * limit < journeys.sum()
    expect rig.motors.places == targets
  }
}
