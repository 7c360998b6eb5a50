// The simulated hardware: drums that sometimes miss a flap, and their home sensors.
import random
import ./controller { DrumNumber, Motors }
import ./drum { Drum }
import ./order { CardCount }
import ./sample { DrumCount }

// The chance that a pulse drops no flap. At 1, a drum could never find home.
pub type SlipRate = F64 where 0.0 <= it < 1.0, "must be at least 0, and below 1"

pub data Faults { slip_rate: SlipRate = 0.0, seed: Int = 1 }

pub type Mechanism {
  pub readonly card_count: CardCount,
  slip_rate: SlipRate,
  rng: random.Rng,
  pub readonly places: List<u8>,                // Where each drum really is, counted from home.
  pub readonly powered: List<DrumNumber> = [],  // The drums that were pulsed in this tick.
  pub readonly missed: Int = 0,                 // How many of those dropped no flap.
}

pub fn Mechanism.new(drum_count: DrumCount, card_count: CardCount, faults: Faults) -> Mechanism {
  Mechanism {
    card_count,
    slip_rate: faults.slip_rate,
    rng: random.new(faults.seed),
    places: List.filled(drum_count, u8(0)),
  }
}

pub fn Mechanism.begin_tick(edit self) {
  @powered.clear()
  @missed = 0
}

pub Mechanism is Motors {
  fn pulse(edit self, drum: DrumNumber) -> Bool {
    // Only the drum that's powered moves, and only forward by one card.
    claim every number, place in old @places {
      @places[number] == place or (number == drum and @places[number] == (place + 1) % @card_count)
    }

    @powered.push(drum)
    is_missed = @rng.chance(@slip_rate)
    @missed += Int(is_missed)
    turn(edit @places[drum], is_missed, @card_count)
  }
}

// Returns true if the sensor fires, which it does as the home card falls, and not while it shows.
fn turn(edit place: u8, is_missed: Bool, size: CardCount) -> Bool {
  require place < size
  claim place == if is_missed { old place } else { (old place + 1) % size }
  claim result == (not is_missed and place == 0)

  if is_missed { return false }
  place = if place == size - 1 { 0 } else { place + 1 }
  place == 0
}

// This ties the controller's count to where the drum really is, across any one pulse. It's only
// here to be proved.
pub fn count_follows_drum(edit drum: Drum, edit place: u8, is_missed: Bool, size: CardCount) {
  require place <= drum.counted < size

  // A drum is never ahead of its count, so this holds for the next pulse too.
  claim place <= drum.counted < size

  // A drum stops seeking only when its count is right again.
  claim if old drum.is_seeking and not drum.is_seeking { drum.counted == place }

  // Only a missed flap can make the count wrong, or raise an alarm.
  claim if old drum.counted == old place and not old drum.is_seeking and not is_missed {
    drum.counted == place and not drum.is_seeking
  }

  drum.count_pulse(turn(edit place, is_missed, size), size)
}
