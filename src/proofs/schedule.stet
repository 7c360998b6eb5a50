// Why the controller's choice of motors takes exactly the planned time. This is only for proofs.
import ../timing { MotorLimit, change_ticks, largest }

// `left` has the flaps that each drum still needs. A tick isn't wasted if it uses all the power
// that it can, and powers each drum that needs every tick that's left.
pub spec fn wastes_nothing(left: [Int], pulsed: [u32], motors: MotorLimit) -> Bool {
  pulsed.size <= motors
    and pulsed.all_distinct(drum => drum)
    and (every drum in pulsed { drum < left.size and left[drum] > 0 })
    and every drum in 0..left.size {
      if left[drum] > 0 and (pulsed.size < motors or left[drum] >= change_ticks(left, motors)) {
        any each in pulsed { each == drum }
      }
    }
}

// Each of the drums that were pulsed has one flap less to go, and the others have as many as
// before.
pub spec fn drops_a_flap_each(before: [Int], after: [Int], pulsed: [u32]) -> Bool {
  after.size == before.size and every drum in 0..before.size {
    after[drum] == before[drum] - if (any each in pulsed { each == drum }) { 1 } else { 0 }
  }
}

pub proof fn saves_one_tick(before: [Int], after: [Int], pulsed: [u32], motors: MotorLimit) {
  require every flaps in before { flaps >= 0 }
  require pulsed.size > 0, wastes_nothing(before, pulsed, motors)
  require drops_a_flap_each(before, after, pulsed)
  claim change_ticks(after, motors) == change_ticks(before, motors) - 1

  ticks = change_ticks(before, motors)
  total_falls(before, after, pulsed)

  // Every urgent drum was powered, so one tick less is enough for each drum, and for the motors.
  prove every flaps in after { 0 <= flaps <= ticks - 1 }
  prove largest(before) - 1 <= largest(after) <= ticks - 1
  if pulsed.size < motors { total_is_at_most(after, pulsed, ticks - 1) }
  prove after.sum() <= (ticks - 1) * motors
}

proof fn total_falls(before: [Int], after: [Int], pulsed: [u32]) {
  require pulsed.all_distinct(drum => drum), every drum in pulsed { drum < before.size }
  require drops_a_flap_each(before, after, pulsed)
  decreases pulsed.size
  claim after.sum() == before.sum() - pulsed.size

  if pulsed.last() is some(last) {
    total_falls(before, after.with_item_at(last, before[last]), pulsed[..pulsed.size - 1])
  }
}

proof fn total_is_at_most(left: [Int], turning: [u32], most: Int) {
  require most >= 0, every drum in turning { drum < left.size }
  require every drum in 0..left.size {
    left[drum] == 0 or (left[drum] <= most and any each in turning { each == drum })
  }

  decreases turning.size
  claim left.sum() <= turning.size * most

  if turning.last() is some(last) {
    total_is_at_most(left.with_item_at(last, 0), turning[..turning.size - 1], most)
  }
}

pub proof fn total_is_at_least(left: [Int], drums: [u32], least: Int) {
  require every flaps in left { flaps >= 0 }
  require drums.all_distinct(drum => drum)
  require every drum in drums { drum < left.size and left[drum] >= least }
  decreases drums.size
  claim left.sum() >= drums.size * least

  if drums.last() is some(last) {
    total_is_at_least(left.with_item_at(last, 0), drums[..drums.size - 1], least)
  }
}
