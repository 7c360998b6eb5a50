fn letters_of_drums(text: Str, drum_count: Int) -> Text {
  layout = Layout.parse(text)
  letters = ByKind(layout, layout.letters)
  List.filled_by(drum_count, drum => "{letters.at(drum)}").join("")
}

test "kinds are in alphabetical order" {
  expect Layout.parse("zdd/cza").letters == ['a', 'c', 'd', 'z']
  expect kind_count(Layout.parse("qwertyuiopasdfghjklzxcvbnm")) == 26
}

test "the last row repeats down the sign" {
  expect letters_of_drums("dcd", 9) == "dcddcddcd"
  expect letters_of_drums("tt/ab/ba", 10) == "ttabbababa"
  expect letters_of_drums("x/x", 3) == "xxx"
}

test "a layout is rows of small letters, all equally long" {
  expect Layout.parse(each("", "/", "ab/", "/ab", "ab//ab")) fails :empty_row
  expect Layout.parse(each("aB", "a1", "a b", "ab/aé", "a\n", "`", "\{")) fails :not_a_letter
  expect Layout.parse(each("ab/a", "a/ab", "ab/ab/abc")) fails :uneven_rows
}

test "each drum finds its own kind's item" {
  sizes = ByKind(Layout.parse("bab"), ["A", "BB"]).map(text => text.size)
  expect List.filled_by(5, drum => sizes.at(drum)) == [2, 1, 2, 2, 1]
  expect ByKind.uniform(7).at(each(0, 1, 1 << 32)) == 7
}
