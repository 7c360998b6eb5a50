// Splits the sign maker's text into messages, each of which is a list of rows.
part proofs/messages

import unicode

const separator = "---"

pub data Row { line_number: Int, characters: List<Char> }

// Each line is a message, unless there are separators, which make it a row of one.
pub fn split_messages(text: Str) -> List<List<Row>> {
  spec written = text.trim_prefix("\u{feff}").lines()
  claim result.map(line_numbers) == grouped(written)
  claim every message in result {
    every row in message {
      1 <= row.line_number <= written.size
        and row.characters == unicode.nfc(written[row.line_number - 1]).char_list()
    }
  }

  lines = text.trim_prefix("\u{feff}").lines()
  has_separators = lines.any(line => line.trim_end() == separator)
  var messages = List<List<Row>>(), rows = List<Row>()
  for index, line in lines {
    invariant if has_separators {
      messages.map(line_numbers) + [line_numbers(rows)]
        == range_list(1, index + 1).split_where(number => is_separator_at(lines, number))
    } else {
      rows.is_empty()
        and messages.map(line_numbers) == range_list(1, index + 1).map(number => [number])
    }

    proof split_one_more(
      range_list(1, index + 1),
      index + 1,
      number => is_separator_at(lines, number),
    )
    prove range_list(1, index + 2) == range_list(1, index + 1) + [index + 1]
    is_separator = line.trim_end() == separator
    if not is_separator {
      rows.push(Row { line_number: index + 1, characters: unicode.nfc(line).char_list() })
    }

    if is_separator or not has_separators { messages.push(replace(edit rows, [])) }
  }

  if not rows.is_empty() { messages.push(rows) }
  messages
}

// The numbers of each message's lines.
spec fn grouped(lines: [Str]) -> [List<Int>] {
  numbers = range_list(1, lines.size + 1)
  if not numbers.any(number => is_separator_at(lines, number)) {
    return numbers.map(number => [number])
  }

  parts = numbers.split_where(number => is_separator_at(lines, number))
  if parts[parts.size - 1].is_empty() { parts[..parts.size - 1] } else { parts }
}

spec fn is_separator_at(lines: [Str], number: Int) -> Bool {
  lines.get(number - 1) is some(line) and line.trim_end() == "---"
}

spec fn line_numbers(message: [Row]) -> List<Int> { message.map(row => row.line_number) }

// Returns the rows of the tallest message, and the columns of the longest line.
pub fn extent(messages: [List<Row>]) -> (Int, Int) {
  claim result.1 >= 0 and every message in messages { fits(message, result.0, result.1) }

  var rows = 0, columns = 0
  for message in messages {
    rows = max(rows, message.size)
    for row in message { columns = max(columns, row.characters.size) }
  }

  (rows, columns)
}

pub spec fn fits(message: [Row], rows: Int, columns: Int) -> Bool {
  message.size <= rows and every row in message { row.characters.size <= columns }
}
