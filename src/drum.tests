test "a drum settles when it has counted its way to the target" {
  var drum = Drum.at_home()
  drum.aim(2)
  for left in reverse 1..=2 {
    expect drum.flaps_left(4) == left and not drum.is_settled()
    drum.count_pulse(false, 4)
  }

  expect drum.is_settled()
}

test "a silent sensor keeps the drum turning until it finds home" {
  size = each(4, 256)
  var drum = Drum { counted: u8(size - 1), target: 0 }
  for _ in 0..3 {
    drum.count_pulse(false, size)
    expect drum.is_seeking and not drum.is_settled() and drum.flaps_left(size) == 1
  }

  drum.count_pulse(true, size)
  expect drum.is_settled()
}

test "a new target doesn't hide a slip" {
  var drum = Drum { counted: 3, is_seeking: true }
  drum.aim(3)
  expect not drum.is_settled()
}
