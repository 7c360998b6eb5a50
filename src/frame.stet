// Draws a sign as it looks at one moment.
import unicode
import ./sample { Sample }
import ./sign { Sign }

pub fn still(sign: Sign, sample: Sample) -> Text { card_lines(sign, sample).join("\n") + "\n" }

// Draws a map of the motors beside the cards: * is powered, ? is powered and seeking home, and . is
// off.
pub fn with_motors(sign: Sign, sample: Sample) -> Text {
  var marks = List.filled(sample.drum_count, u8('.'))
  for drum in sign.mechanism.powered {
    marks[drum] = if sign.controller.drums[drum].is_seeking { '?' } else { '*' }
  }

  var lines = card_lines(sign, sample)
  for row, row_marks in marks.chunks(sample.columns) {
    lines[1 + row].add(" {row_marks.utf8_lossy()}")
  }

  lines.join("\n") + "\n"
}

// Returns how many columns and lines of a terminal a still frame takes.
pub fn size(sample: Sample) -> (Int, Int) {
  (sample.columns * card_width(sample) + 4, sample.rows() + 2)
}

// Every card is as wide as the widest of any kind, so the frame keeps its shape as the drums turn.
fn card_width(sample: Sample) -> Int {
  is_wide = sample.alphabets.items.any(alphabet => {
    alphabet.characters.any(character => unicode.char_width(character) == 2)
  })

  if is_wide { 2 } else { 1 }
}

fn card_lines(sign: Sign, sample: Sample) -> List<Text> {
  width = card_width(sample)
  edge = "─".repeat(sample.columns * width + 2)
  cards = sign.showing()
  var lines: List<Text> = ["┌{edge}┐"]
  for y, row in cards.chunks(sample.columns) {
    var line = "│ "
    for x, card in row {
      character = sample.alphabets.at(y * sample.columns + x).characters[card]
      line.push_char(character)
      if unicode.char_width(character) < width { line.push(' ') }
    }

    lines.push(line + " │")
  }

  lines.push("└{edge}┘")
  lines
}
