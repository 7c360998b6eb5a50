import ./helpers { Letter, small_drum }

fn spelled(text: Str) -> List<Text> {
  sample = Sample.parse(text)
  sample.messages().map(cards => sample.alphabet.spell(cards))
}

test "each line is a message, padded with blanks" {
  expect spelled("ROME\n\nBERLIN\n") == ["ROME  ", "      ", "BERLIN"]
  expect spelled("\u{feff}A\r\nB") == ["A", "B"]
}

test "separators make messages of several rows" {
  expect spelled("AB\nC\n---\nDEF\n") == ["AB C  ", "DEF   "]
  expect Sample.parse("AB\nC\n---\nDEF\n").rows() == 2
  expect spelled("A\nB\n--- \n") == ["AB"]
  expect spelled("A\n---\n---\n\nB") == ["A ", "  ", " B"]
}

test "the standard drum gains each new character once" {
  alphabet = Sample.parse("A:b\nb:Ü").alphabet
  expect alphabet.characters[36..] == ['9', ':', 'b', 'Ü']
}

test "a drum that's given gains nothing and loses nothing" {
  drum = Alphabet.parse("CBA")
  expect Sample.parse("AB", drum).alphabet.characters == [' ', 'C', 'B', 'A']
  expect Sample.parse("AB\nAD", drum) fails :character(2, :not_on_drum('D'))
}

test "a sample needs a sign that can be built" {
  expect Sample.parse(each("", "\n\n", "---\n")) fails :empty
  expect Sample.parse("A".repeat(65_537) + "\n".repeat(65_536) + "---") fails :too_large
}

test "any line that's accepted is spelled back as it was written" (line: Text) {
  if line.has('\n') or line.has('\r') { return }
  expected = unicode.nfc("A{line}")
  actual = spelled("A{line}") catch e {
    expect e is :character(1, :unprintable(_) | :no_room(_))
    return
  }

  expect actual == [expected]
}

// The claims allow any refusal, and a sign that's larger than it needs to be.
test "ragged messages are accepted, on the smallest sign that fits them" (
  messages: List<List<List<Letter>>>,
) {
  var text = "", rows = 0, columns = 0
  for message in messages {
    rows = max(rows, message.size)
    for row in message {
      columns = max(columns, row.size)
      for letter in row { text.push_char(Char(small_drum[letter])) }
      text.add("\n")
    }

    text.add("---\n")
  }

  if columns == 0 {
    expect Sample.parse(text) fails :empty
    return
  }

  sample = Sample.parse(text)
  expect (sample.messages().size, sample.rows(), sample.columns) == (messages.size, rows, columns)
  expect sample.drum_count == rows * columns
}

test "a character is only called missing if adding it to the drum would help" (character: Char) {
  text = "1{character}1"
  _ = Sample.parse(text, Alphabet.parse("1")) catch e {
    if e is :character(_, :not_on_drum(missing)) {
      expect Alphabet.parse("1{missing}").card_of(missing) == 2
    } else {
      expect Sample.parse(text) fails :character(1, :unprintable(_))
    }
  }
}
