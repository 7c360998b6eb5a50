// Chooses which motors run in each tick, and says when a message is complete.
//
// Drums start in reading order, and keep their power until they arrive, so a change ripples across
// the sign. But a drum that can't wait any longer without delaying the message takes the power of
// one that can. That's enough to finish in the fewest ticks possible.
import ./drum { Drum }
import ./layout { ByKind, DrumCount }
import ./order { CardCount }
import ./proofs/schedule { total_is_at_least, wastes_nothing }
import ./timing { MotorLimit, change_ticks, fewest_ticks, largest }

pub type DrumNumber = u32

// This is all that the controller can do to the hardware. There's no way to turn a drum backward.
pub port Motors {
  // Powers a drum's motor for this tick. Returns true if its home sensor fired.
  pulse(drum: DrumNumber) -> Bool
}

pub type Controller {
  pub readonly card_counts: ByKind<CardCount>,
  most_cards: CardCount,  // No drum has more than this.
  pub readonly motor_limit: MotorLimit,
  pub readonly drums: List<Drum>,
  pub readonly slips_detected: Int = 0,
  // The drums that still have to turn. Those at the end of the list have the power.
  queue: List<DrumNumber> = [],
  flaps_left: Int = 0,  // The total for all drums.
  // The drums that were pulsed in the last tick. This lets proofs relate them to the hardware.
  pub readonly pulsed: ProofOnly<List<DrumNumber>> = proof_only([]),
}
  // No drum is forgotten.
  claim every number, drum in @drums {
    drum.is_settled() or any queued in @queue { queued == number }
  }
  // Only a drum that has to turn is queued, and only once.
  claim every number in @queue { number < @drums.size and not @drums[number].is_settled() }
  claim @queue.all_distinct(number => number)
  claim @drums.size <= 1 << 32
  claim every count in @card_counts.items { count <= @most_cards }
  claim every number, drum in @drums {
    drum.counted < @card_counts.item_for(number) and drum.target < @card_counts.item_for(number)
  }
  claim @flaps_left == flaps_needed(@drums, @card_counts).sum()

// How many flaps each drum still needs, as far as the controller knows.
pub spec fn flaps_needed(drums: [Drum], card_counts: ByKind<CardCount>) -> [Int] {
  range_list(0, drums.size).map(number => drums[number].flaps_left(card_counts.item_for(number)))
}

proof fn only_one_changes(
  before: [Drum],
  after: [Drum],
  number: Int,
  card_counts: ByKind<CardCount>,
) {
  require 0 <= number < after.size, after == before.with_item_at(number, after[number])
  claim flaps_needed(after, card_counts) == flaps_needed(before, card_counts)
    .with_item_at(number, after[number].flaps_left(card_counts.item_for(number)))
}

pub fn Controller.new(
  drum_count: DrumCount,
  card_counts: ByKind<CardCount>,
  motor_limit: MotorLimit,
) -> Controller {
  most_cards = card_counts.items.max() else panic("a layout has a kind")
  Controller {
    card_counts,
    most_cards,
    motor_limit,
    drums: List.filled(drum_count, Drum.at_home()),
  }
}

// Starts a change. Each target is a place, counted from home.
pub fn Controller.aim(edit self, targets: [u8]) {
  require targets.size == @drums.size
  proved require every number, target in targets { target < @card_counts.item_for(number) }
  claim @drums.size == targets.size
  claim every number, drum in @drums {
    drum.target == targets[number] and drum.is_seeking == (old @drums)[number].is_seeking
  }

  @queue.clear()
  @flaps_left = 0
  for number in reverse 0..targets.size {
    invariant every queued in @queue { queued >= number }
    invariant @queue.all_distinct(queued => queued)
    invariant @flaps_left == flaps_needed(@drums, @card_counts)[number..].sum()

    spec before = @drums
    edit drum = @drums[number]
    drum.aim(targets[number])
    @flaps_left += drum.flaps_left(@card_counts.at(number))
    if not drum.is_settled() { @queue.push(u32(number)) }
    proof only_one_changes(before, @drums, number, @card_counts)
  }
}

pub fn Controller.is_complete(self) -> Bool {
  claim if result {
    every drum in @drums { not drum.is_seeking and drum.counted == drum.target }
  }

  spec left = flaps_needed(@drums, @card_counts)
  claim result or largest(left) > 0

  prove if @queue.size > 0 { left[@queue[0]] > 0 }
  @queue.is_empty()
}

pub fn Controller.tick(edit self) {
  claim Motors.pulse.calls.size <= old @motor_limit

  // No drum is pulsed twice, and none that has arrived is pulsed at all.
  claim before Motors.pulse(number) { Motors.pulse(number) never called }
  claim before Motors.pulse(number) {
    number < old @drums.size and not (old @drums)[number].is_settled()
  }

  // Only a drum's own home sensor can clear a slip that was detected.
  claim @drums.size == old @drums.size
  claim every number, drum in old @drums {
    if drum.is_seeking and not @drums[number].is_seeking {
      any Motors.pulse(pulsed) returned saw_home { pulsed == number and saw_home }
    }
  }

  claim every number, drum in old @drums {
    if drum.is_seeking and not @drums[number].is_seeking { @drums[number].counted == 0 }
  }

  // Only the drums that are pulsed change, and they're a choice that doesn't delay the message.
  claim every number, drum in old @drums { @pulsed.has(u32(number)) or @drums[number] == drum }
  spec left = flaps_needed(old @drums, old @card_counts)
  claim wastes_nothing(left, @pulsed, @motor_limit)
  claim (@pulsed.size == 0) == old @is_complete()

  waiting = max(@queue.size - @motor_limit, 0)

  // No drum is urgent while the end is over a turn away, so most ticks don't look at those waiting.
  if waiting > 0 and @flaps_left <= @most_cards * @motor_limit { @power_urgent_drums(waiting) }

  prove every slot in 0..waiting { left[@queue[slot]] < change_ticks(left, @motor_limit) }
  spec lined_up = @queue
  @pulsed = proof_only([])
  for slot in reverse waiting..@queue.size {
    invariant slot <= @queue.size and every later in 0..slot { @queue[later] == lined_up[later] }
    invariant @pulsed.size == lined_up.size - slot
    invariant every at, pulsed in @pulsed { pulsed == lined_up[lined_up.size - 1 - at] }
    invariant every done in slot..lined_up.size { @pulsed.has(lined_up[done]) }
    invariant @flaps_left == flaps_needed(@drums, @card_counts).sum()
    invariant every later in 0..slot { not @pulsed.has(@queue[later]) }
    invariant every other, was in old @drums { @pulsed.has(u32(other)) or @drums[other] == was }
    invariant every other, was in old @drums {
      if was.is_seeking and not @drums[other].is_seeking { @drums[other].counted == 0 }
    }

    spec before = @drums
    number = @queue[slot]
    @pulsed = proof_only(@pulsed + [number])

    // Pulsing before the drum is read leaves less to keep in registers, which is measurably faster.
    saw_home = Motors.pulse(number)
    edit drum = @drums[number]
    earlier = drum
    card_count = @card_counts.at(number)
    drum.count_pulse(saw_home, card_count)
    if saw_home or drum.is_seeking {
      @flaps_left += drum.flaps_left(card_count) - earlier.flaps_left(card_count)
      if drum.is_seeking and not earlier.is_seeking { @slips_detected += 1 }
    } else {
      @flaps_left -= 1  // Nearly every pulse just brings its drum one card closer.
    }

    if drum.is_settled() { _ = @queue.swap_remove(slot) }
    proof only_one_changes(before, @drums, number, @card_counts)
  }
}

// A drum is urgent if it needs every tick that's left. There's always enough power for those, since
// the ticks that are left allow for every flap.
fn Controller.power_urgent_drums(edit self, waiting: Int) {
  proved require waiting == @queue.size - @motor_limit and waiting > 0
  claim never panics
  claim identical(self, Controller { ..old self, queue: @queue }) and @queue.size == old @queue.size

  spec left = flaps_needed(old @drums, old @card_counts)
  claim every slot in 0..waiting { left[@queue[slot]] < change_ticks(left, @motor_limit) }

  var longest = 0
  for slot in 0..@queue.size {
    invariant 0 <= longest <= largest(left)

    // Every drum that has to turn is queued, so this finds the longest journey of all.
    invariant every seen in 0..slot { left[@queue[seen]] <= longest }

    longest = max(longest, @flaps_left_at(slot))
  }

  prove every flaps in left { flaps <= longest }
  ticks_left = fewest_ticks(longest, @flaps_left, @motor_limit)
  prove ticks_left == change_ticks(left, @motor_limit)
  if longest < ticks_left { return }

  var powered = waiting
  for slot in 0..waiting {
    invariant waiting <= powered < @queue.size
    invariant every taken in waiting..powered { left[@queue[taken]] == ticks_left }

    // No drum that has been left waiting is urgent.
    invariant every seen in 0..slot { left[@queue[seen]] < ticks_left }

    if @flaps_left_at(slot) < ticks_left { continue }
    while @flaps_left_at(powered) == ticks_left {
      invariant waiting <= powered < @queue.size
      invariant every taken in waiting..powered { left[@queue[taken]] == ticks_left }

      proof total_is_at_least(left, @queue[waiting..=powered] + [@queue[slot]], ticks_left)
      powered += 1
    }

    @queue.swap(slot, powered)
  }
}

fn Controller.flaps_left_at(self, slot: Int) -> Int {
  number = @queue[slot]
  @drums[number].flaps_left(@card_counts.at(number))
}
