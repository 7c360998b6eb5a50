// Which kind of drum is at each position of a sign. The drums of one kind share their cards.

pub type DrumCount = Int where 1 <= it <= 1 << 32  // A drum's number has to fit in four bytes.

// A kind is known by its index among the layout's letters.
pub type Kind = u8

pub type Layout {
  pub readonly letters: List<Char>,     // The name of each kind, in alphabetical order.
  pub readonly rows: List<List<Kind>>,  // The last repeats down the sign.
  pub readonly columns: Int,
}
  claim 1 <= @letters.size <= 26 and @rows.size >= 1 and @columns >= 1
  claim every row in @rows {
    row.size == @columns and every kind in row { kind < @letters.size }
  }

pub table BadLayout | message: Str {
  empty_row         | "each row needs a letter for each column, as in ddcdd or ttttt/ddcdd"
  not_a_letter      | "a kind is named by a letter from a to z"
  uneven_rows       | "the rows must be equally long"
}

// Reads rows of letters with a slash between them.
pub fn Layout.parse(text: Str) -> Layout {
  written = text.split('/').map(row => row.char_list())
  columns = written[0].size
  for row in written {
    if row.is_empty() { fail BadLayout.empty_row }
    if not row.all(letter => letter is 'a'..='z') { fail BadLayout.not_a_letter }
    if row.size != columns { fail BadLayout.uneven_rows }
  }

  letters = List
    .filled_by(26, at => Char(u8('a' + at)))
    .filter(letter => written.any(row => row.has(letter)))
  rows = written.map(row => row.map(letter => u8(letters.find(letter) else panic("it's in use"))))
  Layout { letters, rows, columns }
}

// A sign with no layout has one kind, which has no name.
pub fn kind_count(layout: Layout?) -> Int {
  if layout is some(written) { written.letters.size } else { 1 }
}

// The kind that's written in the drum's row and column, or in the last row for a drum below it.
pub spec fn named_kind(layout: Layout?, drum: Int) -> Kind {
  opaque

  claim result < kind_count(layout)

  written = layout else return 0
  if drum < 0 { return 0 }
  row = written.rows.get(drum / written.columns) else written.rows[written.rows.size - 1]
  row[drum % written.columns]
}

// Something that the drums of each kind share, so that it takes no room in each drum.
pub type ByKind<T> { pub readonly layout: Layout?, pub readonly items: List<T> }
  claim @items.size == kind_count(@layout)

pub fn ByKind.new<T>(take layout: Layout?, take items: List<T>) -> ByKind<T> {
  require items.size == kind_count(layout)

  ByKind { layout, items }
}

pub fn ByKind.uniform<T>(take item: T) -> ByKind<T> { ByKind(none, [item]) }

// Drums are numbered in reading order.
pub fn ByKind.kind_of<T>(self, drum: Size) -> Kind {
  claim result == named_kind(@layout, drum)

  // A layout of one kind is spared the division.
  if @items.size > 1 and @layout is some(layout) {
    layout.rows[min(drum / layout.columns, layout.rows.size - 1)][drum % layout.columns]
  } else {
    0
  }
}

pub fn ByKind.at<T: Copy>(self, drum: Size) -> read T {
  claim identical(result, @item_for(drum))

  // This is asked for every flap, so a sign of one kind skips the layout.
  if @items.size == 1 { return @items[0] }
  @items[@kind_of(drum)]
}

pub spec fn ByKind.item_for<T: Copy>(self, drum: Int) -> T { @items[named_kind(@layout, drum)] }

pub fn ByKind.map<T, U>(self, f: fn(T) -> U) -> ByKind<U> { ByKind(@layout, @items.map(f)) }

pub fn ByKind.with_item<T: Copy>(self, kind: Kind, take item: T) -> ByKind<T> {
  var items = @items
  items[kind] = item
  ByKind(@layout, items)
}
