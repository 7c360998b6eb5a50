import tasks
import ./helpers {
  FewMotors, KindNumber, Page, Side, Word, mixed_sample, page_sample, sample_on, spell,
}
import ./mechanism { Faults }
import ./planner

test "an undetected slip is named by its row and column" {
  sample = Sample.parse("ABC\nDEF\n---\nABB\nCEF\n")
  expected = """
    undetected slip: row 1, column 3 shows 'B' for 'C'
    undetected slip: row 2, column 1 shows 'C' for 'D'

    """
  var text = ""
  write_wrong_cards(sample, sample.messages()[1], sample.messages()[0], line => text.add(line))
  expect text == expected
}

test "an undetected slip is spelled with its own kind's cards" {
  sample = sample_on("pd", "A1\nA2")
  var text = ""
  write_wrong_cards(sample, sample.messages()[0], sample.messages()[1], line => text.add(line))
  expect text == "undetected slip: row 1, column 2 shows '1' for '2'\n"
}

// This reads only the report, as a sign maker would.
test "the slips that are named are just where a settled frame differs from its message" (
  pages: [Page; 3],
  rows: Side,
  columns: Side,
  motors: FewMotors,
  seed: Int,
) {
  sample = page_sample(pages, rows, columns)
  var sign =
    Sign.new(sample.original_orders(), sample.drum_count, motors, Faults { slip_rate: 0.1, seed })
  var report = ""
  simulation(edit sign, sample, none, text => report.add(text))

  paragraphs = report.split_text("\n\n").list()
  expect paragraphs.size == pages.size + 2
  var wrong_messages = 0
  for index, page in pages {
    lines = paragraphs[1 + index].lines()
    var slips = List<Text>()
    for row in 0..rows {
      for column in 0..columns {
        shown = lines[2 + row].char_list()[2 + column]
        wanted = Char(spell(page[row])[column])
        if shown == wanted { continue }
        slips.push(
          "undetected slip: row {row + 1}, column {column + 1} shows '{shown}' for '{wanted}'"
        )
      }
    }

    expect lines.filter(line => line.starts_with("undetected")).join("\n") == slips.join("\n")
    wrong_messages += Int(slips.size > 0)
  }

  expect report.contains(" in all, and {wrong_messages} message")
}

test "a change that takes hours doesn't fill the memory" {
  sample = Sample.parse("9".repeat(10_000))
  last_line = tasks.isolated(limits: tasks.Limits { memory: 512 << 10 }, () => {
    var sign = Sign.new(sample.original_orders(), sample.drum_count, 1, Faults {}), last = ""
    simulation(edit sign, sample, none, text => { last = text })
    last
  })

  expect last_line == "\n18000.00 s in all, and 0 messages with a wrong card\n"
}

type SomeDrums = Int where 1 <= it <= 3000

test "however long a run takes, its memory depends only on the drums" (
  drums: SomeDrums,
  motors: FewMotors,
  has_frames: Bool,
  seed: Int,
) {
  // Each drum makes a whole turn, and slips often enough that the run takes about 100,000 ticks.
  sample = Sample.parse("9".repeat(drums) + "\n\n")
  slip_rate = max(1.0 - F64(37 * drums / min(motors, drums)) / 100_000.0, 0.0)
  last_line = tasks.isolated(limits: tasks.Limits { memory: (128 << 10) + 32 * drums }, () => {
    var sign = Sign.new(sample.original_orders(), drums, motors, Faults { slip_rate, seed })
    var last = ""
    simulation(edit sign, sample, if has_frames { 1000 } else { none }, text => { last = text })
    last
  })

  expect last_line.contains(" s in all, and ")
}

fn arrangements(cards: [u8]) -> List<List<u8>> {
  if cards.is_empty() { return [[]] }
  cards.flat_map(
    first => arrangements(cards.filter(card => card != first)).map(rest => [first] + rest)
  )
}

// Tries every order of one kind's cards, on the characters that its drums show.
fn model_least_risk(shown: [u8]) -> Int {
  risks = arrangements("ABCDE").map(cards => shown.sum(card => (cards.find(card) else -1) + 1))
  risks.min() else panic("there's always an order")
}

test "a careful plan names the least risk of all orders, just when it has more" (
  words: List<Word>,
  is_kind_b: [Bool; 5],
  has_spare_cards: Bool,
  motors: FewMotors,
) {
  var shown: [List<u8>; 2] = [[], []]
  for word in words {
    for column, character in spell(word).bytes { shown[Int(is_kind_b[column])].push(character) }
  }

  least = shown.sum(model_least_risk)
  sample = mixed_sample(words, is_kind_b.map(is_b => KindNumber(Int(is_b))), has_spare_cards)
  chosen = planner.plan(sample, motors, is_careful: true)
  risk = sample_risk(chosen, sample)
  expect least <= risk

  careful = comparison(sample, chosen, motors, is_careful: true)
  if risk == least {
    expect not careful.contains("slower")
  } else {
    expect careful.ends_with("\nslower orders can lower the risk to {least.with_commas()}\n")
  }

  expect not comparison(sample, chosen, motors, is_careful: false).contains("slower")
}
