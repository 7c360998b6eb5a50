test "a bar's height is its share of the loudest tick possible" {
  expect clatter_bars([8, 4, 1, 0], 8) == "█▄▁_"
  expect clatter_bars([1], 1000) == "▁"
}

test "a long change is drawn in at most 60 bars" {
  expect clatter_bars(List.filled(60, 2), 2) == "█".repeat(60)
  expect clatter_bars(List.filled(61, 2), 2) == "█".repeat(31)
}
