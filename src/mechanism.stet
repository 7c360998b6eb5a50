// The simulated hardware: drums that sometimes miss a flap, and their home sensors.
import random
import ./controller { DrumNumber, Motors }
import ./layout { ByKind, DrumCount }
import ./order { CardCount }

// The chance that a pulse drops no flap. At 1, a drum could never find home.
pub type SlipRate = F64 where 0.0 <= it < 1.0, "must be at least 0, and below 1"

pub data Faults { slip_rate: SlipRate = 0.0, seed: Int = 1 }

pub type Mechanism {
  pub readonly card_counts: ByKind<CardCount>,
  pub readonly slip_rate: SlipRate,
  rng: random.Rng,
  pub readonly places: List<u8>,                // Where each drum really is, counted from home.
  pub readonly powered: List<DrumNumber> = [],  // The drums that were pulsed in this tick.
  pub readonly missed: Int = 0,                 // How many of those dropped no flap.
  // Whether each drum has missed a flap since its home card last fell.
  pub readonly has_slipped: ProofOnly<List<Bool>>,
}
  claim @has_slipped.size == @places.size

pub fn Mechanism.new(
  drum_count: DrumCount,
  card_counts: ByKind<CardCount>,
  faults: Faults,
) -> Mechanism {
  Mechanism {
    card_counts,
    slip_rate: faults.slip_rate,
    rng: random.new(faults.seed),
    places: List.filled(drum_count, u8(0)),
    has_slipped: proof_only(range_list(0, drum_count).map(_ => false)),
  }
}

pub fn Mechanism.begin_tick(edit self) {
  @powered.clear()
  @missed = 0
}

pub Mechanism is Motors {
  fn pulse(edit self, drum: DrumNumber) -> Bool {
    spec card_count = old @card_counts.item_for(drum)

    // Only the drum that's powered moves, and only forward by one card.
    claim every number, place in old @places {
      @places[number] == place or (number == drum and @places[number] == (place + 1) % card_count)
    }

    // A drum has slipped from when a pulse fails to move it until its sensor next fires.
    claim if card_count > 1 {
      @has_slipped == (old @has_slipped).with_item_at(
        drum,
        @places[drum] == (old @places)[drum] or ((old @has_slipped)[drum] and not result),
      )
    }

    // Nothing is missed unless faults were asked for.
    claim if @slip_rate == 0.0 { @missed == old @missed }

    @powered.push(drum)
    is_missed = @rng.chance(@slip_rate)
    edit drum_place = @places[drum]
    saw_home = if is_missed {
      @missed += 1
      false
    } else {
      turn(edit drum_place, @card_counts.at(drum))
    }

    @has_slipped = proof_only(
      @has_slipped.with_item_at(drum, is_missed or (@has_slipped[drum] and not saw_home))
    )
    saw_home
  }
}

// Returns true if the sensor fires, which it does as the home card falls, and not while it shows.
fn turn(edit place: u8, size: CardCount) -> Bool {
  require place < size
  claim place == (old place + 1) % size
  claim result == (place == 0)

  place = if place == size - 1 { 0 } else { place + 1 }
  place == 0
}
