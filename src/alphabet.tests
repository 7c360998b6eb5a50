import ./helpers { consecutive_characters }

test "a drum starts with the blank" {
  alphabet = Alphabet.parse("AÉ東")
  expect alphabet.spell([3, 0, 2, 1]) == "東 ÉA"
  expect alphabet.card_of('É') == 2
  expect alphabet.card_of('B') is none
}

test "characters whose codes end in the same byte each find their own card" {
  var alphabet = Alphabet.parse("\u{241}\u{41}\u{141}")
  wanted = ['\u{41}', '\u{141}', '\u{241}', '\u{441}']
  expect wanted.map(character => alphabet.card_of(character)) == [2, 3, 1, none]
  alphabet.sort()
  expect wanted.map(character => alphabet.card_of(character)) == [1, 2, 3, none]
}

test "a letter and its accent share a card" {
  expect Alphabet.parse("E\u{301}").characters == [' ', 'É']
}

test "a character can't be on two cards" {
  expect Alphabet.parse("ABA") fails :repeated('A')
  expect Alphabet.parse("A B") fails :repeated(' ')
}

test "a card has to show something" {
  expect Alphabet.parse(each("\t", "\u{1b}", "\u{200b}", "\u{301}")) fails :unprintable(_)
}

test "a drum holds 256 cards" {
  characters = consecutive_characters(0x4e00, 255).join("")
  expect Alphabet.parse(characters).size() == 256
  expect Alphabet.parse("{characters}A") fails :no_room('A')
}

test "a list of cards reads back as the same cards, in any order" {
  alphabet = Alphabet.parse("\u{bbe}\u{bc6}\u{bca}É")
  cards = [u8(each(1..5)), u8(each(1..5)), u8(each(1..5))]
  if Set.of(cards).size < cards.size { return }
  expect Alphabet.parse(alphabet.list(cards)).characters[1..]
    == cards.map(card => alphabet.characters[card])
}

test "cards that can't merge are listed with nothing between them" {
  expect Alphabet.parse("AÉ東").list([3, 1, 2]) == "東AÉ"
}
