// What the controller knows of one drum, in three bytes. It can't see the cards. It counts the
// pulses that it sends, and hears from a sensor once in each turn, as the home card falls.
import ./order { CardCount, flaps_between }

// Places are counted from home.
pub type Drum {
  // Where the drum is, unless it has slipped since passing home.
  pub readonly counted: u8 = 0,
  pub readonly target: u8 = 0,
  pub readonly is_seeking: Bool = false,  // A slip was detected, and home hasn't been found yet.
}

pub fn Drum.at_home() -> Drum { Drum {} }

pub fn Drum.aim(edit self, target: u8) { @target = target }

pub fn Drum.is_settled(self) -> Bool { @counted == @target and not @is_seeking }

// A drum that's seeking may need more than this, since nobody knows how far behind it is.
pub fn Drum.flaps_left(self, size: CardCount) -> Int {
  if @is_seeking { 1 + Int(@target) } else { flaps_between(@counted, @target, size) }
}

// A missed flap leaves the drum behind the count, so the sensor is silent when home is due.
pub fn Drum.count_pulse(edit self, saw_home: Bool, size: CardCount) {
  claim @target == old @target
  claim if saw_home { @counted == 0 and not @is_seeking }
  claim if not saw_home and (old @is_seeking or old @counted == size - 1) { @is_seeking }

  if saw_home {
    @counted = 0
    @is_seeking = false
  } else if @counted == size - 1 {
    @is_seeking = true
  } else {
    @counted += 1
  }
}
