// Reads the sign maker's messages, and lays them out on the smallest sign that fits them all.
import unicode
import ./alphabet { Alphabet, BadCharacter }
import ./order { Card, blank }

const separator = "---"

pub type DrumCount = Int where 1 <= it <= 1 << 32  // A drum's number has to fit in four bytes.

pub type Sample {
  pub readonly alphabet: Alphabet,
  pub readonly drum_count: DrumCount,
  pub readonly columns: DrumCount,
  // The card on each drum, row by row: first for the blank sign, and then for each message.
  pub readonly screens: List<List<Card>>,
}
  claim @screens.size >= 1
  claim every screen in @screens { screen.size == @drum_count }
  // No message needs a card that the drums lack.
  claim every screen in @screens {
    every card in screen { card < @alphabet.size() }
  }

pub type BadSample = empty | too_large | character(line_number: Int, problem: BadCharacter)

pub fn BadSample.message(self) -> Text {
  match self {
    :empty => "there are no messages"
    :too_large => "the sign would need more than 2^32 drums"
    :character(line_number, problem) => "line {line_number}: {problem.message()}"
  }
}

type Row { line_number: Int, characters: List<Char> }

// With no `drum`, this uses the standard one, and adds any other characters as they appear.
pub fn Sample.parse(text: Str, drum: Alphabet? = none) -> Sample {
  messages = split_messages(text)
  var rows = 0, columns = 0
  for message in messages {
    rows = max(rows, message.size)
    for row in message { columns = max(columns, row.characters.size) }
  }

  if columns == 0 { fail BadSample.empty }
  drum_count = DrumCount.of(i128(rows) * columns) else fail BadSample.too_large

  var alphabet = drum else Alphabet.standard()
  var screens: List<List<Card>> = [List.filled(drum_count, blank)]
  for message in messages {
    var screen = List.filled(drum_count, blank)
    for y, row in message {
      for x, character in row.characters {
        screen[y * columns + x] = card_for(
          edit alphabet,
          character,
          may_add: drum is none,
        ) catch e {
          fail BadSample.character(row.line_number, e)
        }
      }
    }

    screens.push(screen)
  }

  Sample { alphabet, drum_count, columns, screens }
}

pub fn Sample.messages(self) -> [List<Card>] { @screens[1..] }

pub fn Sample.rows(self) -> Int { @drum_count / @columns }

// Each line is a message, unless there are separators, which make it a row of one.
fn split_messages(text: Str) -> List<List<Row>> {
  lines = text.trim_prefix("\u{feff}").lines()
  has_separators = lines.any(line => line.trim_end() == separator)
  var messages = List<List<Row>>(), rows = List<Row>()
  for index, line in lines {
    is_separator = line.trim_end() == separator
    if not is_separator {
      rows.push(Row { line_number: index + 1, characters: unicode.nfc(line).char_list() })
    }

    if is_separator or not has_separators { messages.push(replace(edit rows, [])) }
  }

  if not rows.is_empty() { messages.push(rows) }
  messages
}

fn card_for(edit alphabet: Alphabet, character: Char, may_add: Bool) -> Card {
  claim if succeeds {
    result < alphabet.size() and alphabet.characters[result] == character
  }

  claim every card, earlier in old alphabet.characters { alphabet.characters.get(card) == earlier }

  if alphabet.card_of(character) is some(card) { return card }
  if not may_add { fail BadCharacter.not_on_drum(character) }
  alphabet.add(character)
}
