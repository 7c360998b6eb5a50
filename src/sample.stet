// Reads the sign maker's messages, and lays them out on the sign that a layout describes, or else
// on the smallest that fits them all.
import ./alphabet { Alphabet, BadCharacter, fits_a_card }
import ./layout { ByKind, Kind, Layout, named_kind }
import ./messages { Row, extent, fits, split_messages }
import ./order { Card, Order, Orders, blank, max_cards }

pub type DrumCount = Int where 1 <= it <= 1 << 32  // A drum's number has to fit in four bytes.

pub type Sample {
  pub readonly alphabets: ByKind<Alphabet>,
  pub readonly drum_count: DrumCount,
  pub readonly columns: DrumCount,
  // The card on each drum, row by row: first for the blank sign, and then for each message.
  pub readonly screens: List<List<Card>>,
}
  claim @screens.size >= 1 and every card in @screens[0] { card == blank }
  claim every screen in @screens { screen.size == @drum_count }
  // No message needs a card that its drum lacks.
  claim every screen in @screens {
    every drum, card in screen { card < @alphabets.item_for(drum).size() }
  }

pub type BadSample =
  | empty
  | too_large
  | too_wide(line_number: Int, columns: Int)
  | character(line_number: Int, problem: BadCharacter)
  | not_on_kind(line_number: Int, column: Int, character: Char, letter: Char)
  | kind_is_full(line_number: Int, column: Int, character: Char, letter: Char)

pub fn BadSample.message(self) -> Text {
  match self {
    :empty => "there are no messages"
    :too_large => "the sign would need more than 2^32 drums"
    :too_wide(line_number, columns) =>
      "line {line_number}: it's longer than the layout's {columns.with_noun("column")}"
    :character(line_number, problem) => "line {line_number}: {problem.message()}"
    :not_on_kind(line_number, column, character, letter) =>
      "line {line_number}, column {column}: '{character}' isn't on kind {letter}"
    :kind_is_full(line_number, column, character, letter) =>
      "line {line_number}, column {column}: there's no room for '{character}' on kind {letter}, "
        + "as a drum holds {max_cards} cards"
  }
}

// With no `drum`, this uses the standard one, and adds any other characters as they appear.
pub fn Sample.parse(text: Str, drum: Alphabet? = none) -> Sample {
  claim if succeeds and split_messages(text) returns messages { result.spells_all(messages) }
  claim if succeeds { result.alphabets.layout is none }

  // A drum that's given gains nothing and loses nothing.
  claim if succeeds and drum is some(given) {
    result.alphabets.items[0].characters == given.characters
  }

  messages = split_messages(text)
  (rows, columns) = extent(messages)
  if columns == 0 { fail BadSample.empty }
  alphabets = ByKind.uniform(drum else Alphabet.standard())
  Sample.new(messages, rows, columns, alphabets, may_add: drum is none)
}

// A kind whose cards aren't given gets those that the messages show on its drums.
pub fn Sample.parse_with_layout(text: Str, layout: Layout, given: [Alphabet?]) -> Sample {
  claim if succeeds and split_messages(text) returns messages { result.spells_all(messages) }
  claim if succeeds {
    result.alphabets.layout == layout
      and result.columns == layout.columns
      and result.rows() >= layout.rows.size
  }

  // A kind that's given gains nothing and loses nothing.
  claim if succeeds { keeps_given(given, result.alphabets.items) }

  messages = split_messages(text)
  if messages.is_empty() { fail BadSample.empty }
  alphabets = gather_cards(messages, layout, given)
  rows = max(extent(messages).0, layout.rows.size)
  Sample.new(messages, rows, layout.columns, alphabets, may_add: false)
}

// Returns each kind's original cards, or refuses the first line that the layout can't show.
fn gather_cards(messages: [List<Row>], layout: Layout, given: [Alphabet?]) -> ByKind<Alphabet> {
  claim if succeeds { result.layout == layout and keeps_given(given, result.items) }

  claim if succeeds {
    every message in messages { fits(message, message.size, layout.columns) }
  }

  kinds = ByKind(layout, copy given)
  var alphabets = given.map(cards => cards else Alphabet.only_blank())
  for message in messages {
    for y, row in message {
      if row.characters.size > layout.columns {
        fail BadSample.too_wide(row.line_number, layout.columns)
      }

      for x, character in row.characters {
        kind = kinds.kind_of(y * layout.columns + x)
        _ = card_for(edit alphabets[kind], character, may_add: given[kind] is none) catch e {
          fail match e {
            :no_room(_) =>
              BadSample.kind_is_full(row.line_number, x + 1, character, layout.letters[kind])
            :not_on_drum(_) =>
              BadSample.not_on_kind(row.line_number, x + 1, character, layout.letters[kind])
            :unprintable(_) | :repeated(_) => BadSample.character(row.line_number, e)
          }
        }
      }
    }
  }

  for kind, cards in given {
    if cards is none { alphabets[kind].sort() }
  }

  ByKind(layout, alphabets)
}

spec fn keeps_given(given: [Alphabet?], alphabets: [Alphabet]) -> Bool {
  alphabets.size == given.size and every kind, cards in given {
    if cards is some(alphabet) { alphabets[kind].characters == alphabet.characters }
  }
}

fn Sample.new(
  messages: [List<Row>],
  rows: Int,
  columns: Int,
  originals: ByKind<Alphabet>,
  may_add: Bool,
) -> Sample {
  proved require columns > 0 and every message in messages { fits(message, rows, columns) }
  claim if succeeds {
    result.spells_all(messages)
      and result.columns == columns
      and result.drum_count == rows * columns
      and result.alphabets.layout == originals.layout
      and (may_add or result.alphabets.items == originals.items)
  }

  drum_count = DrumCount.of(i128(rows) * columns) else fail BadSample.too_large

  layout = originals.layout
  var alphabets = copy originals.items
  var screens: List<List<Card>> = [List.filled(drum_count, blank)]
  for index, message in messages {
    invariant screens.size == index + 1

    screens.push(lay_out(message, rows, columns, originals, edit alphabets, may_add))
  }

  Sample { alphabets: ByKind(layout, alphabets), drum_count, columns, screens }
}

// There's a screen for each message, which spells it from the top left and is otherwise blank.
spec fn Sample.spells_all(self, messages: [List<Row>]) -> Bool {
  @screens.size == messages.size + 1 and every index, message in messages {
    spells(@screens[index + 1], @columns, @alphabets.layout, @alphabets.items, message)
  }
}

// The whole message is on the screen, and each drum has its own kind's card for the character at
// its position.
spec fn spells(
  screen: [Card],
  columns: Int,
  layout: Layout?,
  alphabets: [Alphabet],
  message: [Row],
) -> Bool {
  columns > 0 and fits(message, screen.size / columns, columns) and every drum, card in screen {
    has_card(
      alphabets,
      named_kind(layout, drum),
      card,
      character_at(message, drum / columns, drum % columns),
    )
  }
}

spec fn has_card(alphabets: [Alphabet], kind: Kind, card: Card, character: Char) -> Bool {
  kind < alphabets.size
    and card < alphabets[kind].characters.size
    and alphabets[kind].characters[card] == character
}

spec fn character_at(message: [Row], y: Int, x: Int) -> Char {
  if message.get(y) is some(row) { row.characters.get(x) else ' ' } else { ' ' }
}

fn lay_out(
  message: [Row],
  rows: Int,
  columns: DrumCount,
  originals: ByKind<Alphabet>,
  edit alphabets: List<Alphabet>,
  may_add: Bool,
) -> List<Card> {
  proved require fits(message, rows, columns) and alphabets.size == originals.items.size
  claim if succeeds {
    result.size == rows * columns and spells(result, columns, originals.layout, alphabets, message)
  }

  claim alphabets.size == old alphabets.size and every kind, earlier in old alphabets {
    earlier.characters.is_prefix_of(alphabets[kind].characters)
  }

  claim may_add or alphabets == old alphabets

  var screen = List.filled(rows * columns, blank)
  for y, row in message {
    for x, character in row.characters {
      drum = y * columns + x
      screen[drum] = card_for(edit alphabets[originals.kind_of(drum)], character, may_add) catch e {
        fail BadSample.character(row.line_number, e)
      }
    }
  }

  screen
}

pub fn Sample.messages(self) -> [List<Card>] { @screens[1..] }

pub fn Sample.rows(self) -> Int { @drum_count / @columns }

pub fn Sample.original_orders(self) -> Orders {
  claim @has_cards_of(result)
  claim every order in result.items {
    every card in 0..order.size { order.places[card] == card }
  }

  @alphabets.map(alphabet => Order.original(alphabet.size()))
}

// Each drum's order has just the cards of that drum.
pub spec fn Sample.has_cards_of(self, orders: Orders) -> Bool {
  orders.layout == @alphabets.layout
    and every kind, order in orders.items { order.size == @alphabets.items[kind].size() }
}

fn card_for(edit alphabet: Alphabet, character: Char, may_add: Bool) -> Card {
  claim if succeeds {
    result < alphabet.size() and alphabet.characters[result] == character
  }

  claim every card, earlier in old alphabet.characters { alphabet.characters.get(card) == earlier }
  claim may_add or alphabet.characters == old alphabet.characters

  if alphabet.card_of(character) is some(card) { return card }
  if not fits_a_card(character) { fail BadCharacter.unprintable(character) }
  if not may_add { fail BadCharacter.not_on_drum(character) }
  alphabet.add(character)
}
