import ./helpers { FewMotors, Page, Side, page_sample, sample_on, small_drum }
import ./mechanism { Faults }

test "a narrow character is padded to the width of a wide one" {
  sample = Sample.parse("東京\nA\n---")
  var sign = Sign.new(sample.original_orders(), sample.drum_count, 1, Faults {})
  _ = sign.show(sample.messages()[0], (_, _) => {})
  expect still(sign, sample) == "┌──────┐\n│ 東京 │\n│ A    │\n└──────┘\n"
  expect size(sample) == (8, 4)
}

test "each drum shows its own kind's card, as wide as the widest of any kind" {
  sample = sample_on("ab/ba", "A1\n2B\n1\n---", [('b', "12東")])
  var sign = Sign.new(sample.original_orders(), sample.drum_count, 1, Faults {})
  _ = sign.show(sample.messages()[0], (_, _) => {})
  expect still(sign, sample) == "┌──────┐\n│ A 1  │\n│ 2 B  │\n│ 1    │\n└──────┘\n"
  expect size(sample) == (8, 5)
}

test "each mark is in its own drum's row and column" {
  sample = Sample.parse("  A\nA\n\n A\n---")
  var sign = Sign.new(sample.original_orders(), sample.drum_count, 3, Faults {})
  _ = sign.show(sample.messages()[0], (_, _) => {})
  expected = """
    ┌─────┐
    │   A │ ..*
    │ A   │ *..
    │     │ ...
    │  A  │ .*.
    └─────┘

    """
  expect with_motors(sign, sample) == expected
}

test "on a sign of any shape, the cards and the marks are those of each drum" (
  pages: [Page; 3],
  rows: Side,
  columns: Side,
  motors: FewMotors,
  seed: Int,
) {
  sample = page_sample(pages, rows, columns)
  var sign =
    Sign.new(sample.original_orders(), sample.drum_count, motors, Faults { slip_rate: 0.3, seed })
  for message in sample.messages() {
    _ = sign.show(message, (now, _) => {
      drawn = with_motors(now, sample)
      lines = drawn.lines()
      expect lines.size == rows + 2
      for row in 0..rows {
        var cards = "", marks = ""
        for drum in row * columns..(row + 1) * columns {
          cards.push_char(Char(small_drum[now.mechanism.places[drum]]))
          is_off = not now.mechanism.powered.has(u32(drum))
          marks.add(
            if is_off { "." } else if now.controller.drums[drum].is_seeking { "?" } else { "*" }
          )
        }

        expect lines[1 + row] == "│ {cards} │ {marks}"
      }
    })
  }
}
