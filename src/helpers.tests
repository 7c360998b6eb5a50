// Small worlds for generated tests, in which drums often want the same cards and the same motors.
import random
import ./alphabet { Alphabet }
import ./layout { ByKind, Layout }
import ./order { CardCount, Order, Orders }
import ./sample { Sample }

pub type Letter = Int where 0 <= it < 6
pub type Word = [Letter; 5]
pub type Page = [Word; 5]
pub type Side = Int where 1 <= it <= 5
pub type FewMotors = Int where 1 <= it <= 6
pub type KindNumber = Int where 0 <= it < 3

pub const small_drum = " ABCDE"

// The original order for a sign whose drums are all alike.
pub fn drums_of(cards: CardCount) -> Orders { ByKind.uniform(Order.original(cards)) }

pub fn shuffled_order(cards: CardCount, seed: Int) -> Order {
  var rng = random.new(seed), order = Order.original(cards)
  for card in 0..cards { order.swap(u8(card), u8(rng.below(cards))) }
  order
}

pub fn consecutive_characters(first_code: Int, count: Int) -> List<Text> {
  List.filled_by(count, at => "{Char.of(u32(first_code + at)) else panic("it's valid")}")
}

pub fn spell(word: Word) -> Text { word.map(letter => "{Char(small_drum[letter])}").join("") }

pub fn sample_with_drum(text: Str, drum: Str) -> Sample {
  Sample.parse(text, ByKind.uniform(some(Alphabet.parse(drum))))
}

// This starts with a blank message, so that the sample is never empty.
pub fn small_sample(words: [Word]) -> Sample {
  sample_with_drum("     \n" + words.map(spell).join("\n"), small_drum[1..])
}

// Makes a message of each page's top left corner.
pub fn page_sample(pages: [Page], rows: Side, columns: Side) -> Sample {
  var text = ""
  for page in pages {
    for word in page[..rows] { text.add("{spell(word)[..columns]}\n") }
    text.add("---\n")
  }

  sample_with_drum(text, small_drum[1..])
}

// `given` has the letter and the cards of each kind that's given.
pub fn sample_on(layout_text: Str, text: Str, given: [(Char, Str)] = []) -> Sample {
  layout = Layout.parse(layout_text)
  cards = layout.letters.map(letter => {
    given.first_where(kind => kind.0 == letter).map(kind => Alphabet.parse(kind.1))
  })

  Sample.parse(text, ByKind(layout, cards))
}

// Each column is of the kind with that number, and there's a blank message before the words. With
// spare cards, kind a has every letter, out of order.
pub fn mixed_sample(words: [Word], kinds: [KindNumber], has_spare_cards: Bool = false) -> Sample {
  letters = kinds.map(kind => "{Char("abc"[kind])}").join("")
  given: List<(Char, Str)> = if has_spare_cards { [('a', "EBDAC")] } else { [] }
  sample_on(letters, "\n" + words.map(spell).join("\n"), given)
}
