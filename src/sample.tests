import unicode
import ./helpers {
  KindNumber, Letter, consecutive_characters, sample_on, sample_with_drum, small_drum,
}

fn spelled(text: Str) -> List<Text> {
  sample = Sample.parse(text)
  sample.messages().map(cards => sample.alphabets.items[0].spell(cards))
}

test "each line is a message, padded with blanks" {
  expect spelled("ROME\n\nBERLIN\n") == ["ROME  ", "      ", "BERLIN"]
  expect spelled("\u{feff}A\r\nB") == ["A", "B"]
}

test "separators make messages of several rows" {
  expect spelled("AB\nC\n---\nDEF\n") == ["AB C  ", "DEF   "]
  expect Sample.parse("AB\nC\n---\nDEF\n").rows() == 2
  expect spelled("A\nB\n--- \n") == ["AB"]
  expect spelled("A\n---\n---\n\nB") == ["A ", "  ", " B"]
}

test "the standard drum gains each new character once" {
  alphabet = Sample.parse("A:b\nb:Ü").alphabets.items[0]
  expect alphabet.characters[36..] == ['9', ':', 'b', 'Ü']
}

test "a drum that's given gains nothing and loses nothing" {
  expect sample_with_drum("AB", "CBA").alphabets.items[0].characters == [' ', 'C', 'B', 'A']
  expect sample_with_drum("AB\nAD", "CBA") fails :character(2, :not_on_drum('D'))
}

test "a sample needs a sign that can be built" {
  expect Sample.parse(each("", "\n\n", "---\n")) fails :empty
  expect Sample.parse("A".repeat(65_537) + "\n".repeat(65_536) + "---") fails :too_large
}

test "any line that's accepted is spelled back as it was written" (line: Text) {
  if line.has('\n') or line.has('\r') { return }
  expected = unicode.nfc("A{line}")
  actual = spelled("A{line}") catch e {
    expect e is :character(1, :unprintable(_) | :no_room(_))
    return
  }

  expect actual == [expected]
}

// The claims allow any refusal, and a sign that's larger than it needs to be.
test "ragged messages are accepted, on the smallest sign that fits them" (
  messages: List<List<List<Letter>>>,
) {
  var text = "", rows = 0, columns = 0
  for message in messages {
    rows = max(rows, message.size)
    for row in message {
      columns = max(columns, row.size)
      for letter in row { text.push_char(Char(small_drum[letter])) }
      text.add("\n")
    }

    text.add("---\n")
  }

  if columns == 0 {
    expect Sample.parse(text) fails :empty
    return
  }

  sample = Sample.parse(text)
  expect (sample.messages().size, sample.rows(), sample.columns) == (messages.size, rows, columns)
  expect sample.drum_count == rows * columns
}

test "a character is only called missing if adding it to the drum would help" (character: Char) {
  text = "1{character}1"
  _ = sample_with_drum(text, "1") catch e {
    if e is :character(_, :not_on_drum(missing)) {
      expect Alphabet.parse("1{missing}").card_of(missing) == 2
    } else {
      expect Sample.parse(text) fails :character(1, :unprintable(_))
    }
  }
}

fn cards_of_kinds(sample: Sample) -> List<Text> {
  sample.alphabets.items.map(alphabet => alphabet.characters.map(each => "{each}").join(""))
}

test "a kind that isn't given gets just what its drums show, in rising order" {
  sample = sample_on("ttg/pdg", "ZÜ\nb9\nA!\n---\nAZ\n")
  expect cards_of_kinds(sample) == [" !9", " ", " Ab", " AZÜ"]
}

// Side by side, these two Tamil signs are another way to write U+0BCC.
test "rising order doesn't merge two cards" {
  expect cards_of_kinds(sample_on("a", "\u{bd7}\n\u{bc6}")) == [" \u{bc6}\u{bd7}"]
}

test "a kind that's given gains nothing and loses nothing" {
  expect cards_of_kinds(sample_on("pd", "B1\nA2", [('d', "321")])) == [" 321", " AB"]
  expect sample_on("pd", "A1\n---\nB2\nÉA", [('d', "12")]) fails :not_on_kind(4, 2, 'A', 'd')
  expect sample_on("pd", "E\u{301}1", [('d', "")]) fails :not_on_kind(1, 2, '1', 'd')
}

test "a layout gives the sign its width, and its least height" {
  (text, rows) = each(("A", 2), ("\n", 2), ("---", 2), ("A\n\n\n---", 3))
  sample = sample_on("ab/ba", text)
  expect (sample.messages().size, sample.rows(), sample.columns) == (1, rows, 2)
  expect sample_on("ab", "") fails :empty
  expect sample_on("a".repeat(65_537), "\n".repeat(65_536) + "---") fails :too_large
}

test "the first line that a layout can't show is refused" {
  expect sample_on("dd", "12\n---\n34 \n\t") fails :too_wide(3, 2)
  expect sample_on("dd", "\u{a0}\n345", [('d', "1")]) fails :character(1, :unprintable('\u{a0}'))
}

test "a sign that's too large is refused before a bad line, unless it has a layout" {
  text = "\t".repeat(65_537) + "\n".repeat(65_536) + "---"
  expect Sample.parse(text) fails :too_large
  expect sample_on("a".repeat(65_537), text) fails :character(1, :unprintable('\t'))
}

test "each kind holds 256 cards of its own" {
  (left, right) = (consecutive_characters(0x4e00, 255), consecutive_characters(0x5e00, 255))
  text = List.filled_by(255, at => left[at] + right[at]).join("\n")
  expect sample_on("ab", text).alphabets.items.map(alphabet => alphabet.size()) == [256, 256]
  expect sample_on("ab", "{text}\n A") fails :kind_is_full(256, 2, 'A', 'b')
}

type ShortLine = List<Letter> where it.size <= 3

// The claims allow any refusal, a taller sign, and spare cards in any order.
test "on any layout, each kind has just the characters of its own drums" (
  kinds: [[KindNumber; 3]; 2],
  messages: List<List<ShortLine>>,
) {
  layout = kinds.map(row => row.map(kind => "{Char("xyz"[kind])}").join("")).join("/")
  var text = "---\n", rows = 2, shown = [[false; 6]; 3]
  for message in messages {
    rows = max(rows, message.size)
    for y, line in message {
      for x, letter in line {
        text.push_char(Char(small_drum[letter]))
        shown[kinds[min(y, 1)][x]][letter] = true
      }

      text.add("\n")
    }

    text.add("---\n")
  }

  var expected = List<Text>()
  for kind in 0..3 {
    if not kinds.any(row => row.has(kind)) { continue }
    var cards = " "
    for letter in 1..6 {
      if shown[kind][letter] { cards.push_char(Char(small_drum[letter])) }
    }

    expected.push(cards)
  }

  sample = sample_on(layout, text)
  expect (sample.rows(), sample.columns) == (rows, 3)
  expect cards_of_kinds(sample) == expected
}
