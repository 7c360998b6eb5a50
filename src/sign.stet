// A whole simulated sign: the controller wired to the mechanism, and watched from outside.
import ./controller { Controller, Motors, flaps_needed }
import ./layout { DrumCount }
import ./mechanism { Faults, Mechanism }
import ./order { Card, Orders, blank }
import ./proofs/schedule { drops_a_flap_each, saves_one_tick, wastes_nothing }
import ./timing { MotorLimit, change_ticks, journeys }

pub type Sign {
  pub readonly orders: Orders,
  pub readonly controller: Controller,
  pub readonly mechanism: Mechanism,
}
  claim @controller.drums.size == @mechanism.places.size <= 1 << 32
  // Each drum has as many cards as its kind's order, and the controller knows that.
  claim identical(@mechanism.card_counts, @controller.card_counts)
  claim every number in 0..@controller.drums.size {
    @controller.card_counts.item_for(number) == @orders.item_for(number).size
  }
  // The mechanism never has more motors running than the limit.
  claim @mechanism.powered.size <= @controller.motor_limit
  // No drum is ahead of its count, and only a missed flap makes a count wrong or raises an alarm.
  claim every number, drum in @controller.drums {
    @mechanism.places[number] <= drum.counted < @orders.item_for(number).size
      and @mechanism.has_slipped[number]
        == (drum.is_seeking or @mechanism.places[number] != drum.counted)
  }
  // A sign keeps the cards, the power and the faults that it was built with.
  claim every method {
    @orders == old @orders
      and @controller.motor_limit == old @controller.motor_limit
      and identical(@mechanism.slip_rate, old @mechanism.slip_rate)
  }

// What happened between a message's arrival and its being declared complete.
pub data Change {
  ticks: Int = 0,
  fallen_flaps: Int = 0,
  peak_motors: Int = 0,
  missed_flaps: Int = 0,
  slips_corrected: Int = 0,
}

pub fn Sign.new(orders: Orders, drum_count: DrumCount, motors: MotorLimit, faults: Faults) -> Sign {
  claim result.orders == orders and result.controller.motor_limit == motors
  claim result.mechanism.slip_rate == faults.slip_rate
  claim result.is_in_step() and every card in result.showing() { card == blank }

  card_counts = orders.map(order => order.size)
  Sign {
    orders,
    controller: Controller.new(drum_count, card_counts, motors),
    mechanism: Mechanism.new(drum_count, card_counts, faults),
  }
}

// Runs until the message is complete. After each tick, `watch` gets the sign and the ticks so far.
pub fn Sign.show<E>(edit self, message: [Card], watch: fn(Sign, Int) fails E) -> Change fails E {
  require message.size == @controller.drums.size
  proved require every number, card in message { card < @orders.item_for(number).size }

  // The limit holds in every tick of the change, and no pulse is sent outside those ticks.
  claim if succeeds {
    result.peak_motors <= @controller.motor_limit
      and Mechanism.pulse.calls.size == result.fallen_flaps + result.missed_flaps
      and 0 <= result.fallen_flaps <= Mechanism.pulse.calls.size
      and Mechanism.pulse.calls.size <= result.ticks * result.peak_motors
  }

  claim if succeeds {
    every number, drum in @controller.drums {
      not drum.is_seeking
        and drum.counted == @orders.item_for(number).distance(blank, message[number])
    }
  }

  // A drum shows its card, unless it has missed a flap since its home card last fell.
  claim if succeeds {
    every number, card in message {
      (@showing()[number] == card) == not @mechanism.has_slipped[number]
    }
  }

  // If no flap is missed, the sign shows exactly the message, in exactly the planned time.
  spec distances = journeys(old @orders, old @showing(), message)
  spec planned = change_ticks(distances, old @controller.motor_limit)
  claim if succeeds and old @is_in_step() and result.missed_flaps == 0 {
    @is_in_step() and @showing() == message and result.ticks == planned
  }

  // With no faults, no flap is missed, and the change can't go on forever.
  claim if succeeds and @mechanism.slip_rate == 0.0 { result.missed_flaps == 0 }
  claim before Sign.tick {
    if old @is_in_step() and old @mechanism.slip_rate == 0.0 { Sign.tick.calls.size < planned }
  }

  var change = Change {}
  slips_before = @controller.slips_detected
  @controller.aim(
    List.filled_by(message.size, number => u8(@orders.at(number).distance(blank, message[number])))
  )
  prove if old @is_in_step() { @flaps_needed() == distances }
  while not @controller.is_complete() {
    invariant change.missed_flaps >= 0 and Sign.tick.calls.size == change.ticks
    invariant if old @mechanism.slip_rate == 0.0 { change.missed_flaps == 0 }
    invariant if old @is_in_step() and change.missed_flaps == 0 {
      @is_in_step() and change.ticks + @ticks_left() == planned
    }

    prove @ticks_left() > 0
    spec needed = @flaps_needed()
    @tick()
    proof if old @is_in_step() and change.missed_flaps == 0 and @mechanism.missed == 0 {
      // Without this step, the proof needs the longer search.
      prove drops_a_flap_each(needed, @flaps_needed(), @mechanism.powered)
      saves_one_tick(needed, @flaps_needed(), @mechanism.powered, @controller.motor_limit)
    }

    change.ticks += 1
    change.fallen_flaps += @flaps_in_tick()
    change.peak_motors = max(change.peak_motors, @mechanism.powered.size)
    change.missed_flaps += @mechanism.missed
    watch(self, change.ticks)
  }

  prove every flaps in @flaps_needed() { flaps == 0 }
  prove @ticks_left() == 0
  Change { ..change, slips_corrected: @controller.slips_detected - slips_before }
}

// The controller's loop can't name the mechanism, so the prover takes these claims as its
// invariants. Each has to be true after every pulse, or follow from those that are.
fn Sign.tick(edit self) {
  proved require not @controller.is_complete()

  // Every pulse is recorded, and only the drums that are powered move.
  claim @mechanism.powered == @controller.pulsed
  claim every number, place in old @mechanism.places {
    if not @mechanism.powered.has(u32(number)) { @mechanism.places[number] == place }
  }

  claim 0 <= @mechanism.missed <= @mechanism.powered.size
  claim Mechanism.pulse.calls.size == @mechanism.powered.size

  // Each drum stays where it is, or is powered and turns forward by one card.
  claim @mechanism.places.size == old @mechanism.places.size
  claim every number, place in old @mechanism.places {
    @mechanism.places[number] == place
      or (@mechanism.powered.has(u32(number))
        and @mechanism.places[number] == (place + 1) % @orders.item_for(number).size)
  }

  // A drum stops seeking only when it's really at home.
  claim every number, drum in old @controller.drums {
    if drum.is_seeking and not @controller.drums[number].is_seeking {
      @mechanism.places[number] == 0 and not @mechanism.has_slipped[number]
    }
  }

  // With no missed flap, each drum that's powered gets one card closer.
  claim if old @is_in_step() and @mechanism.missed == 0 { @is_in_step() }
  claim if old @is_in_step() and @mechanism.missed == 0 {
    every number, drum in old @controller.drums {
      @controller.drums[number].flaps_left(@orders.item_for(number).size)
        == drum.flaps_left(@orders.item_for(number).size)
          - if @mechanism.powered.has(u32(number)) { 1 } else { 0 }
    }
  }

  claim @mechanism.powered.size > 0
  claim wastes_nothing(old @flaps_needed(), @mechanism.powered, @controller.motor_limit)
  claim if @mechanism.slip_rate == 0.0 { @mechanism.missed == 0 }

  @mechanism.begin_tick()
  with Motors = edit @mechanism { @controller.tick() }

  // The prover takes these as invariants of the controller's loop too.
  prove identical(@mechanism.card_counts, @controller.card_counts)
  prove @mechanism.missed >= 0
  prove @mechanism.places.size == @controller.drums.size
  prove every number, drum in @controller.drums { @mechanism.places[number] <= drum.counted }
}

// Returns the cards that a passer-by sees, which may not be the ones that the controller expects.
pub fn Sign.showing(self) -> List<Card> {
  // Whatever has slipped, each drum shows one of its own kind's cards.
  claim every number, card in result { card < @orders.item_for(number).size }

  List.filled_by(
    @mechanism.places.size,
    number => @orders.at(number).card_after(blank, @mechanism.places[number]),
  )
}

// Returns how many flaps fell in the latest tick.
pub fn Sign.flaps_in_tick(self) -> Int { @mechanism.powered.size - @mechanism.missed }

// Every drum is where the controller thinks that it is.
pub spec fn Sign.is_in_step(self) -> Bool {
  every has_slipped in @mechanism.has_slipped { not has_slipped }
}

spec fn Sign.flaps_needed(self) -> [Int] {
  flaps_needed(@controller.drums, @controller.card_counts)
}

spec fn Sign.ticks_left(self) -> Int { change_ticks(@flaps_needed(), @controller.motor_limit) }

pub fn Sign.most_motors(self) -> Int { min(@controller.motor_limit, @controller.drums.size) }
