// Reads the sign maker's messages, and lays them out on the smallest sign that fits them all.
part proofs/sample

import unicode
import ./alphabet { Alphabet, BadCharacter, fits_a_card }
import ./layout { ByKind }
import ./order { Card, Order, Orders, blank }

const separator = "---"

pub type DrumCount = Int where 1 <= it <= 1 << 32  // A drum's number has to fit in four bytes.

pub type Sample {
  pub readonly alphabet: Alphabet,
  pub readonly drum_count: DrumCount,
  pub readonly columns: DrumCount,
  // The card on each drum, row by row: first for the blank sign, and then for each message.
  pub readonly screens: List<List<Card>>,
}
  claim @screens.size >= 1 and every card in @screens[0] { card == blank }
  claim every screen in @screens { screen.size == @drum_count }
  // No message needs a card that the drums lack.
  claim every screen in @screens {
    every card in screen { card < @alphabet.size() }
  }

pub type BadSample = empty | too_large | character(line_number: Int, problem: BadCharacter)

pub fn BadSample.message(self) -> Text {
  match self {
    :empty => "there are no messages"
    :too_large => "the sign would need more than 2^32 drums"
    :character(line_number, problem) => "line {line_number}: {problem.message()}"
  }
}

type Row { line_number: Int, characters: List<Char> }

// With no `drum`, this uses the standard one, and adds any other characters as they appear.
pub fn Sample.parse(text: Str, drum: Alphabet? = none) -> Sample {
  // There's a screen for each message, which spells it from the top left and is otherwise blank.
  claim if succeeds and split_messages(text) returns messages {
    result.screens.size == messages.size + 1 and every index, message in messages {
      spells(result.screens[index + 1], result.columns, result.alphabet.characters, message)
    }
  }

  // A drum that's given gains nothing and loses nothing.
  claim if succeeds and drum is some(given) { result.alphabet.characters == given.characters }

  messages = split_messages(text)
  var rows = 0, columns = 0
  for index, message in messages {
    invariant every earlier in messages[..index] { fits(earlier, rows, columns) }

    rows = max(rows, message.size)
    for row in message { columns = max(columns, row.characters.size) }
  }

  if columns == 0 { fail BadSample.empty }
  drum_count = DrumCount.of(i128(rows) * columns) else fail BadSample.too_large

  var alphabet = drum else Alphabet.standard()
  var screens: List<List<Card>> = [List.filled(drum_count, blank)]
  for index, message in messages {
    invariant screens.size == index + 1

    screens.push(lay_out(message, rows, columns, edit alphabet, may_add: drum is none))
  }

  Sample { alphabet, drum_count, columns, screens }
}

// The whole message is on the screen, and each drum has the card for the character at its position.
spec fn spells(screen: [Card], columns: Int, characters: [Char], message: [Row]) -> Bool {
  columns > 0 and fits(message, screen.size / columns, columns) and every drum, card in screen {
    card < characters.size
      and characters[card] == character_at(message, drum / columns, drum % columns)
  }
}

spec fn fits(message: [Row], rows: Int, columns: Int) -> Bool {
  message.size <= rows and every row in message { row.characters.size <= columns }
}

spec fn character_at(message: [Row], y: Int, x: Int) -> Char {
  if message.get(y) is some(row) { row.characters.get(x) else ' ' } else { ' ' }
}

fn lay_out(
  message: [Row],
  rows: Int,
  columns: DrumCount,
  edit alphabet: Alphabet,
  may_add: Bool,
) -> List<Card> {
  proved require fits(message, rows, columns)
  claim if succeeds {
    result.size == rows * columns and spells(result, columns, alphabet.characters, message)
  }

  claim (old alphabet.characters).is_prefix_of(alphabet.characters)
  claim may_add or alphabet.characters == old alphabet.characters

  var screen = List.filled(rows * columns, blank)
  for y, row in message {
    invariant every drum, card in screen {
      card < alphabet.size()
        and alphabet.characters[card]
          == if drum / columns < y {
            character_at(message, drum / columns, drum % columns)
          } else {
            ' '
          }
    }

    for x, character in row.characters {
      screen[y * columns + x] = card_for(edit alphabet, character, may_add) catch e {
        fail BadSample.character(row.line_number, e)
      }
    }
  }

  screen
}

pub fn Sample.messages(self) -> [List<Card>] { @screens[1..] }

pub fn Sample.rows(self) -> Int { @drum_count / @columns }

pub fn Sample.original_orders(self) -> Orders { ByKind.uniform(Order.original(@alphabet.size())) }

// Each drum's order has just the cards of that drum.
pub spec fn Sample.has_cards_of(self, orders: Orders) -> Bool {
  orders.layout == @original_orders().layout and orders.items[0].size == @alphabet.size()
}

// Each line is a message, unless there are separators, which make it a row of one.
fn split_messages(text: Str) -> List<List<Row>> {
  spec written = text.trim_prefix("\u{feff}").lines()
  claim result.map(line_numbers) == grouped(written)
  claim every message in result {
    every row in message {
      1 <= row.line_number <= written.size
        and row.characters == unicode.nfc(written[row.line_number - 1]).char_list()
    }
  }

  lines = text.trim_prefix("\u{feff}").lines()
  has_separators = lines.any(line => line.trim_end() == separator)
  var messages = List<List<Row>>(), rows = List<Row>()
  for index, line in lines {
    invariant if has_separators {
      messages.map(line_numbers) + [line_numbers(rows)]
        == range_list(1, index + 1).split_where(number => is_separator_at(lines, number))
    } else {
      rows.is_empty()
        and messages.map(line_numbers) == range_list(1, index + 1).map(number => [number])
    }

    proof split_one_more(
      range_list(1, index + 1),
      index + 1,
      number => is_separator_at(lines, number),
    )
    prove range_list(1, index + 2) == range_list(1, index + 1) + [index + 1]
    is_separator = line.trim_end() == separator
    if not is_separator {
      rows.push(Row { line_number: index + 1, characters: unicode.nfc(line).char_list() })
    }

    if is_separator or not has_separators { messages.push(replace(edit rows, [])) }
  }

  if not rows.is_empty() { messages.push(rows) }
  messages
}

// The numbers of each message's lines.
spec fn grouped(lines: [Str]) -> [List<Int>] {
  numbers = range_list(1, lines.size + 1)
  if not numbers.any(number => is_separator_at(lines, number)) {
    return numbers.map(number => [number])
  }

  parts = numbers.split_where(number => is_separator_at(lines, number))
  if parts[parts.size - 1].is_empty() { parts[..parts.size - 1] } else { parts }
}

spec fn is_separator_at(lines: [Str], number: Int) -> Bool {
  lines.get(number - 1) is some(line) and line.trim_end() == "---"
}

spec fn line_numbers(message: [Row]) -> List<Int> { message.map(row => row.line_number) }

fn card_for(edit alphabet: Alphabet, character: Char, may_add: Bool) -> Card {
  claim if succeeds {
    result < alphabet.size() and alphabet.characters[result] == character
  }

  claim every card, earlier in old alphabet.characters { alphabet.characters.get(card) == earlier }
  claim may_add or alphabet.characters == old alphabet.characters

  if alphabet.card_of(character) is some(card) { return card }
  if not fits_a_card(character) { fail BadCharacter.unprintable(character) }
  if not may_add { fail BadCharacter.not_on_drum(character) }
  alphabet.add(character)
}
