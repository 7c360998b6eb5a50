import ./mechanism { Faults }
import ./order { Order }

test "a narrow character is padded to the width of a wide one" {
  sample = Sample.parse("東京\nA\n---")
  var sign = Sign.new(Order.original(sample.alphabet.size()), sample.drum_count, 1, Faults {})
  _ = sign.show(sample.messages()[0], (_, _) => {})
  expect still(sign, sample) == "┌──────┐\n│ 東京 │\n│ A    │\n└──────┘\n"
  expect size(sample) == (8, 4)
}
