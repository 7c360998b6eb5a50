import random

fn drawn(ticks: [Int], loudest: Int) -> Text {
  var clatter = Clatter.new()
  for flaps in ticks { clatter.add_tick(flaps) }
  clatter.draw(loudest)
}

test "a bar's height is its share of the loudest tick possible" {
  expect drawn([8, 4, 1, 0], 8) == "█▄▁_"
  expect drawn([1], 1000) == "▁"
}

test "a long change is drawn in at most 60 bars" {
  expect drawn(List.filled(60, 2), 2) == "█".repeat(60)
  expect drawn(List.filled(61, 2), 2) == "█".repeat(31)
}

test "when bins are merged, each bar still shows the mean of its own ticks" (seed: Int) {
  (length, ticks_per_bar) = each((3840, 64), (3841, 66), (7680, 128), (7681, 132), (20_001, 336))
  var rng = random.new(seed), ticks = List<Int>()
  while ticks.size < length { ticks.grow_by(rng.below(300), rng.below(9)) }
  ticks.truncate(length)

  expected = ticks.chunks(ticks_per_bar).map(part => bars[part.sum().ceil_div(part.size)])
  expect drawn(ticks, 8).char_list() == expected
}
