// The characters that are printed on the cards, in their original order.
import unicode
import ./order { Card, CardCount, blank, max_cards }

// This invisible character keeps NFC from merging two cards in a list, such as two vowel signs.
const divider = '\u{34f}'

pub type Alphabet {
  pub readonly characters: List<Char>,
  // The card to try first for a character, by its code's last byte. Every character of a sample is
  // looked up, and this spares most of them a search. A wrong guess only costs time.
  guesses: [Card; 256] = [blank; 256],
}
  claim 1 <= @characters.size <= max_cards and @characters[blank] == ' '
  // No character is on two cards.
  claim every i in 0..@characters.size {
    every j in 0..i { @characters[i] != @characters[j] }
  }

pub type BadCharacter = unprintable(Char) | repeated(Char) | no_room(Char) | not_on_drum(Char)

pub fn BadCharacter.message(self) -> Text {
  match self {
    :unprintable(character) => "U+{Int(character).hex(4).upper_ascii()} can't be printed on a card"
    :repeated(' ') => "the blank card is always first, so leave it out"
    :repeated(character) => "'{character}' is on the drum twice"
    :no_room(character) => "there's no room for '{character}', as a drum holds {max_cards} cards"
    :not_on_drum(character) => "'{character}' isn't on the drum"
  }
}

// Makes the alphabet of a drum that has the blank card, and then these.
pub fn Alphabet.parse(after_blank: Str) -> Alphabet {
  spec written = unicode.nfc(after_blank).char_list()
  claim if succeeds {
    result.characters == [' '] + written.filter(character => character != divider)
  }

  var alphabet = Alphabet { characters: [' '] }
  for character in unicode.nfc(after_blank).char_list() {
    if character != divider { _ = alphabet.add(character) }
  }

  alphabet
}

pub fn Alphabet.only_blank() -> Alphabet { Alphabet { characters: [' '] } }

pub fn Alphabet.standard() -> Alphabet {
  Alphabet.parse("ABCDEFGHIJKLMNOPQRSTUVWXYZ0123456789") catch _ {
    panic("the standard drum is valid")
  }
}

pub fn Alphabet.size(self) -> CardCount { @characters.size }

pub fn Alphabet.card_of(self, character: Char) -> Card? {
  claim if result is some(card) {
    card < @size() and @characters[card] == character
  } else {
    not @characters.has(character)
  }

  guess = @guesses[last_byte(character)]
  if @characters.get(guess) == character { return guess }
  u8(try @characters.find(character))
}

fn last_byte(character: Char) -> u8 { u8.wrap(Int(character)) }

// Adds a card at the end of the drum.
pub fn Alphabet.add(edit self, character: Char) -> Card {
  claim @characters == if succeeds { old @characters + [character] } else { old @characters }
  claim if succeeds { result == old @size() }

  if not fits_a_card(character) { fail BadCharacter.unprintable(character) }
  if @characters.has(character) { fail BadCharacter.repeated(character) }
  card = u8.of(@characters.size) else fail BadCharacter.no_room(character)
  @characters.push(character)
  @guesses[last_byte(character)] = card
  card
}

// Puts the cards after the blank in rising order of their codes.
pub fn Alphabet.sort(edit self) {
  @characters[1..].sort()
  for card, character in @characters { @guesses[last_byte(character)] = u8(card) }
}

pub fn Alphabet.spell(self, cards: [Card]) -> Text {
  var text = ""
  for card in cards { text.push_char(@characters[card]) }
  text
}

// Spells the cards so that `parse` reads back the same ones.
pub fn Alphabet.list(self, cards: [Card]) -> Text {
  text = @spell(cards)
  if unicode.nfc(text) == text { return text }
  cards.map(card => @spell([card])).join("{divider}")
}

pub fn fits_a_card(character: Char) -> Bool {
  unicode.is_printable(character) and unicode.char_width(character) > 0
}
