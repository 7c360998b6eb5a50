// The order of the cards around a drum. It's a ring, so only the distances between cards matter.
import ./layout { ByKind }

pub const max_cards = 256  // A card and a place on a drum each have to fit in a byte.

pub type CardCount = Int where 1 <= it <= max_cards

// A card is known by its place on the original drum.
pub type Card = u8

// The home sensor is at the blank card, and a new sign shows it on every drum.
pub const blank: Card = 0

// The ring may start at any card, so a card's index isn't its place, which always counts from the
// blank. That's `distance(blank, card)`.
pub type Order {
  pub readonly size: CardCount,
  pub readonly cards: [Card; max_cards],  // The card at each index.
  pub readonly indexes: [u8; max_cards],  // The index of each card.
}
  // Each card is at exactly one index, and each index has exactly one card.
  claim every card in 0..@size { @indexes[card] < @size and @cards[@indexes[card]] == card }
  claim every index in 0..@size { @cards[index] < @size and @indexes[@cards[index]] == index }

// A sign has an order for each kind of drum.
pub type Orders = ByKind<Order>

pub fn Order.original(size: CardCount) -> Order {
  claim result.size == size
  claim every card in 0..size { result.indexes[card] == card }

  var rising = [u8(0); max_cards]
  for index in 0..size { rising[index] = u8(index) }
  Order { size, cards: rising, indexes: rising }
}

// Returns how many flaps must fall to get from one place to another, turning only forward. It
// works for two indexes as well.
pub fn flaps_between(from: u8, to: u8, size: CardCount) -> Int {
  claim if from < size and to < size { 0 <= result < size and (from + result) % size == to }

  Int(to) - from + if to < from { size } else { 0 }
}

pub fn Order.distance(self, from: Card, to: Card) -> Int {
  claim if from < @size and to < @size {
    0 <= result < @size and (@indexes[from] + result) % @size == @indexes[to]
  }

  flaps_between(@indexes[from], @indexes[to], @size)
}

// Returns the card that shows when so many flaps have fallen since `start` did.
pub fn Order.card_after(self, start: Card, flaps: Int) -> Card {
  require start < @size, 0 <= flaps < @size
  claim result < @size and @distance(start, result) == flaps

  index = flaps + @indexes[start]
  @cards[if index < @size { index } else { index - @size }]
}

pub fn Order.swap(edit self, a: Card, b: Card) {
  require a < @size, b < @size
  claim @size == old @size
  claim @indexes[a] == old @indexes[b] and @indexes[b] == old @indexes[a]

  @cards.swap(@indexes[a], @indexes[b])
  @indexes.swap(a, b)
}

// Lists the cards as they're fitted to a drum, starting at home.
pub fn Order.from_home(self) -> List<Card> {
  claim result.size == @size and result[0] == blank
  claim every card in 0..@size { result[@distance(blank, u8(card))] == card }
  claim every i in 0..@size {
    every j in 0..i { result[i] != result[j] }
  }

  List.filled_by(@size, flaps => @card_after(blank, flaps))
}
