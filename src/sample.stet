// Reads the sign maker's messages, and lays them out on the sign that a layout describes, or else
// on the smallest that fits them all.
import ./alphabet { Alphabet, BadCharacter, fits_a_card }
import ./layout { ByKind, DrumCount, Layout }
import ./messages { Row, extent, fits, split_messages }
import ./order { Card, Order, Orders, blank, max_cards }

pub type Sample {
  pub readonly alphabets: ByKind<Alphabet>,
  pub readonly drum_count: DrumCount,
  pub readonly columns: DrumCount,
  // The card on each drum, row by row: first for the blank sign, and then for each message.
  pub readonly screens: List<List<Card>>,
}
  claim @screens.size >= 1 and every card in @screens[0] { card == blank }
  claim every screen in @screens { screen.size == @drum_count }
  // No message needs a card that its drum lacks.
  claim every screen in @screens {
    every drum, card in screen { card < @alphabets.item_for(drum).size() }
  }

pub type BadSample =
  | empty
  | too_large
  | too_wide(line_number: Int, columns: Int)
  | character(line_number: Int, problem: BadCharacter)
  | not_on_kind(line_number: Int, column: Int, character: Char, letter: Char)
  | kind_is_full(line_number: Int, column: Int, character: Char, letter: Char)

pub fn BadSample.message(self) -> Text {
  match self {
    :empty => "there are no messages"
    :too_large => "the sign would need more than 2^32 drums"
    :too_wide(line_number, columns) =>
      "line {line_number}: it's longer than the layout's {columns.with_noun("column")}"
    :character(line_number, problem) => "line {line_number}: {problem.message()}"
    :not_on_kind(line_number, column, character, letter) =>
      "line {line_number}, column {column}: '{character}' isn't on kind {letter}"
    :kind_is_full(line_number, column, character, letter) =>
      "line {line_number}, column {column}: there's no room for '{character}' on kind {letter}, "
        + "as a drum holds {max_cards} cards"
  }
}

// The layout, if there is one, and the cards that the sign maker gave for any kind.
pub type GivenCards = ByKind<Alphabet?>

pub fn Sample.parse(text: Str, given: GivenCards = ByKind.uniform(none)) -> Sample {
  claim if succeeds and split_messages(text) returns messages { result.spells_all(messages) }
  claim if succeeds { result.alphabets.layout == given.layout }
  claim if succeeds and given.layout is some(layout) {
    result.columns == layout.columns and result.rows() >= layout.rows.size
  }

  // A kind that's given gains nothing and loses nothing.
  claim if succeeds { keeps_given(given.items, result.alphabets.items) }

  messages = split_messages(text)
  (rows, columns) = sign_size(messages, given.layout)
  Sample.new(messages, rows, columns, gather_cards(messages, columns, given))
}

// Returns the sign's rows and columns.
fn sign_size(messages: [List<Row>], layout: Layout?) -> (Int, Int) {
  if messages.is_empty() { fail BadSample.empty }
  (rows, columns) = extent(messages)
  if layout is some(written) { return (max(rows, written.rows.size), written.columns) }

  // A size that comes from the messages alone is refused ahead of any of their characters.
  if columns == 0 { fail BadSample.empty }
  _ = count_drums(rows, columns)
  (rows, columns)
}

fn count_drums(rows: Int, columns: Int) -> DrumCount {
  DrumCount.of(i128(rows) * columns) else fail BadSample.too_large
}

// Returns each kind's original cards, or refuses the first line that the sign can't show. A kind
// that isn't given gains the characters that its drums show. With no layout, those follow the
// standard cards as they appear. With one, they're all that the kind has, in rising order.
fn gather_cards(messages: [List<Row>], columns: Int, given: GivenCards) -> ByKind<Alphabet> {
  claim if succeeds {
    result.layout == given.layout and keeps_given(given.items, result.items)
  }

  claim if succeeds {
    every message in messages { fits(message, message.size, columns) }
  }

  start = if given.layout is none { Alphabet.standard() } else { Alphabet.only_blank() }
  var alphabets = given.items.map(cards => cards else start)
  for message in messages {
    for y, row in message {
      if row.characters.size > columns { fail BadSample.too_wide(row.line_number, columns) }
      for x, character in row.characters {
        kind = given.kind_of(y * columns + x)
        if alphabets[kind].card_of(character) is not none { continue }
        add_card(edit alphabets[kind], character, is_given: given.items[kind] is not none) catch e {
          fail refusal(e, row.line_number, x + 1, given.layout.map(layout => layout.letters[kind]))
        }
      }
    }
  }

  for kind, cards in given.items {
    if cards is none and given.layout is not none { alphabets[kind].sort() }
  }

  ByKind(given.layout, alphabets)
}

fn add_card(edit alphabet: Alphabet, character: Char, is_given: Bool) {
  claim if is_given { fails and alphabet.characters == old alphabet.characters }

  if not fits_a_card(character) { fail BadCharacter.unprintable(character) }
  if is_given { fail BadCharacter.not_on_drum(character) }
  _ = alphabet.add(character)
}

// If a kind's cards are at fault and it has a letter, the refusal names that and the column.
fn refusal(problem: BadCharacter, line_number: Int, column: Int, kind_letter: Char?) -> BadSample {
  letter = kind_letter else return :character(line_number, problem)
  match problem {
    :no_room(character) => :kind_is_full(line_number, column, character, letter)
    :not_on_drum(character) => :not_on_kind(line_number, column, character, letter)
    :unprintable(_) | :repeated(_) => :character(line_number, problem)
  }
}

spec fn keeps_given(given: [Alphabet?], alphabets: [Alphabet]) -> Bool {
  alphabets.size == given.size and every kind, cards in given {
    if cards is some(alphabet) { alphabets[kind].characters == alphabet.characters }
  }
}

fn Sample.new(
  messages: [List<Row>],
  rows: Int,
  columns: Int,
  alphabets: ByKind<Alphabet>,
) -> Sample {
  proved require columns > 0 and every message in messages { fits(message, rows, columns) }
  claim if succeeds {
    result.spells_all(messages)
      and result.columns == columns
      and result.drum_count == rows * columns
      and result.alphabets == alphabets
  }

  drum_count = count_drums(rows, columns)
  var screens: List<List<Card>> = [List.filled(drum_count, blank)]
  for message in messages { screens.push(lay_out(message, rows, columns, alphabets)) }

  Sample { alphabets, drum_count, columns, screens }
}

fn lay_out(
  message: [Row],
  rows: Int,
  columns: DrumCount,
  alphabets: ByKind<Alphabet>,
) -> List<Card> {
  proved require fits(message, rows, columns)
  claim result.size == rows * columns and spells(result, columns, alphabets, message)

  var screen = List.filled(rows * columns, blank)
  for y, row in message {
    for x, character in row.characters {
      drum = y * columns + x
      screen[drum] = alphabets.at(drum).card_of(character) else panic("its card was gathered")
    }
  }

  screen
}

// There's a screen for each message, which spells it from the top left and is otherwise blank.
spec fn Sample.spells_all(self, messages: [List<Row>]) -> Bool {
  @screens.size == messages.size + 1 and every index, message in messages {
    spells(@screens[index + 1], @columns, @alphabets, message)
  }
}

// The whole message is on the screen, and each drum has its own kind's card for the character at
// its position.
spec fn spells(screen: [Card], columns: Int, alphabets: ByKind<Alphabet>, message: [Row]) -> Bool {
  columns > 0 and fits(message, screen.size / columns, columns) and every drum, card in screen {
    has_card(alphabets.item_for(drum), card, character_at(message, drum / columns, drum % columns))
  }
}

spec fn has_card(alphabet: Alphabet, card: Card, character: Char) -> Bool {
  card < alphabet.characters.size and alphabet.characters[card] == character
}

spec fn character_at(message: [Row], y: Int, x: Int) -> Char {
  if message.get(y) is some(row) { row.characters.get(x) else ' ' } else { ' ' }
}

pub fn Sample.messages(self) -> [List<Card>] { @screens[1..] }

pub fn Sample.rows(self) -> Int { @drum_count / @columns }

pub fn Sample.original_orders(self) -> Orders {
  claim @has_cards_of(result)
  claim every order in result.items {
    every card in 0..order.size { order.indexes[card] == card }
  }

  @alphabets.map(alphabet => Order.original(alphabet.size()))
}

// Each drum's order has just the cards of that drum.
pub spec fn Sample.has_cards_of(self, orders: Orders) -> Bool {
  orders.layout == @alphabets.layout
    and every kind, order in orders.items { order.size == @alphabets.items[kind].size() }
}
