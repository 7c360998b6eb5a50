// Words the results for the sign maker.
import shlex
import unicode
import ./clatter { Clatter }
import ./frame
import ./layout { Layout }
import ./order { Card, Orders }
import ./risk { is_least_risk, least_risk, sample_risk, total_risk }
import ./sample { Sample }
import ./sign { Change, Sign }
import ./timing { MotorLimit, sample_effort, tick_time, total_ticks }

// How a report speaks of the sign's drums. Only a layout gives their kinds names.
data Wording {
  makeup: Text,             // What the drums are "of", in the heading.
  kind_labels: List<Text>,  // What comes before each kind's cards in a run.
}

fn wording(sample: Sample) -> Wording {
  match sample.alphabets.layout {
    none => Wording {
      makeup: sample.alphabets.items[0].size().with_noun("card"),
      kind_labels: [""],
    }
    some(layout) => Wording {
      makeup: layout.letters.size.with_noun("kind"),
      kind_labels: layout.letters.map(letter => "kind {letter}, "),
    }
  }
}

pub fn heading(sample: Sample, motors: MotorLimit) -> Text {
  messages = sample.messages().size.with_noun("message", "messages")
  makeup = wording(sample).makeup
  power = motors.with_noun("motor", "motors")
  "{messages} on {sample.rows()} x {sample.columns} drums of {makeup}, with power for {power}\n"
}

// With a layout, the kinds' cards follow the table. With none, the cards are its last column.
pub fn comparison(sample: Sample, chosen: Orders, motors: MotorLimit, is_careful: Bool) -> Text {
  // A careful plan has the note exactly when some orders have less risk, and it names the least.
  claim (held_back_note called)
    == (is_careful and any orders: Orders {
      sample.has_cards_of(orders)
        and total_risk(orders, sample.messages()) < total_risk(chosen, sample.messages())
    })

  claim before held_back_note(least) { is_least_risk(least, sample) }

  var columns = effort_columns(sample, chosen, motors), last_line = ""
  if is_careful {
    risks = [sample.original_orders(), chosen].map(orders => sample_risk(orders, sample))
    columns.push(Column { title: "risk", cells: risks.map(risk => risk.with_commas()) })
    last_line = note_if_held_back(sample, chosen_risk: risks[1])
  }

  body = match sample.alphabets.layout {
    none => format_columns(columns + [cards_column(sample, chosen)])
    some(layout) => format_columns(columns) + kind_comparison(sample, chosen, layout)
  }

  body + last_line
}

// A column of the comparison has a cell for the original orders, and then one for the chosen.
data Column { title: Text, cells: List<Text>, alignment: unicode.Align = :right }

fn effort_columns(sample: Sample, chosen: Orders, motors: MotorLimit) -> List<Column> {
  efforts = [sample.original_orders(), chosen].map(orders => sample_effort(orders, sample, motors))
  [
    Column { title: "time", cells: efforts.map(effort => seconds(effort.ticks)) },
    Column { title: "flaps", cells: efforts.map(effort => effort.flaps.with_commas()) },
  ]
}

fn cards_column(sample: Sample, chosen: Orders) -> Column {
  cells = [sample.original_orders(), chosen].map(orders => cards(sample, orders, 0))
  Column { title: "cards after the blank", cells, alignment: :left }
}

fn format_columns(columns: [Column]) -> Text {
  var rows: List<List<Text>> = [[""], ["original"], ["chosen"]]
  var alignments: List<unicode.Align> = [:left]
  for column in columns {
    rows[0].push(column.title)
    for at, cell in column.cells { rows[1 + at].push(cell) }
    alignments.push(column.alignment)
  }

  unicode.format_table(rows, alignments)
}

fn note_if_held_back(sample: Sample, chosen_risk: Int) -> Text {
  least = least_risk(sample)
  if least < chosen_risk { held_back_note(least) } else { "" }
}

fn held_back_note(least: Int) -> Text {
  "slower orders can lower the risk to {least.with_commas()}\n"
}

fn kind_comparison(sample: Sample, chosen: Orders, layout: Layout) -> Text {
  var drum_counts = List.filled(layout.letters.size, 0)
  for drum in 0..sample.drum_count { drum_counts[chosen.kind_of(drum)] += 1 }

  var text = ""
  for kind, letter in layout.letters {
    drums = drum_counts[kind].with_noun("drum", "drums")
    size = chosen.items[kind].size.with_noun("card", "cards")
    text.add("kind {letter}: {drums} of {size}\n")
    text.add("  original  {cards(sample, sample.original_orders(), kind)}\n")
    text.add("  chosen    {cards(sample, chosen, kind)}\n")
  }

  text
}

// Shows each message on the sign, and writes what happened as it goes.
pub fn simulation<E>(edit sign: Sign, sample: Sample, ticks_per_frame: Int?, write: fn(Str) fails E)
    fails E {
  proved require sample.has_cards_of(sign.orders)
  proved require sign.is_in_step() and sign.showing() == sample.screens[0]

  // With no faults, the run takes the time that was planned for the sample, and no card is wrong.
  spec is_faultless = old sign.mechanism.slip_rate == 0.0
  spec orders = old sign.orders
  spec motors = old sign.controller.motor_limit
  claim before summary(ticks, wrong) {
    if is_faultless {
      ticks == total_ticks(orders, sample.screens, motors) and wrong == 0
    }
  }

  write(heading(sample, sign.controller.motor_limit))
  write(cards_in_use(sample, sign.orders))
  var elapsed = 0, wrong_messages = 0
  for index, message in sample.messages() {
    invariant if is_faultless {
      sign.is_in_step()
        and sign.showing() == sample.screens[index]
        and wrong_messages == 0
        and elapsed == total_ticks(orders, sample.screens[..=index], motors)
    }

    var clatter = Clatter.new()
    change = sign.show(message, (turning, ticks) => {
      clatter.add_tick(turning.flaps_in_tick())
      if ticks_per_frame is some(interval) and ticks % interval == 0 {
        write("\nmessage {index + 1} at {seconds(ticks)}\n{frame.with_motors(turning, sample)}")
      }
    })

    write("\nmessage {index + 1} settled in {seconds(change.ticks)}\n")
    write(frame.still(sign, sample))
    write(activity(change, clatter, sign.most_motors()))
    showing = sign.showing()
    write_wrong_cards(sample, showing, message, write)
    elapsed += change.ticks
    wrong_messages += Int(showing != message)
  }

  write(summary(elapsed, wrong_messages))
}

fn cards_in_use(sample: Sample, orders: Orders) -> Text {
  var text = ""
  for kind, label in wording(sample).kind_labels {
    text.add("{label}cards after the blank: {cards(sample, orders, kind)}\n")
  }

  text
}

fn summary(ticks: Int, wrong_messages: Int) -> Text {
  wrong = wrong_messages.with_noun("message", "messages")
  "\n{seconds(ticks)} in all, and {wrong} with a wrong card\n"
}

fn activity(change: Change, clatter: Clatter, most_motors: Int) -> Text {
  if change.ticks == 0 { return "no drum turned\n" }
  flaps = change.fallen_flaps.with_noun("flap", "flaps")
  motors = change.peak_motors.with_noun("motor", "motors")
  slips = change.slips_corrected.with_noun("slip", "slips")
  "clatter {clatter.draw(most_motors)}\n"
    + "{flaps} fell, {change.missed_flaps.with_commas()} missed, {slips} corrected, {motors} at most\n"
}

fn write_wrong_cards<E>(sample: Sample, showing: [Card], message: [Card], write: fn(Str) fails E)
    fails E {
  for drum, card in showing {
    if card == message[drum] { continue }
    (row, column) = (drum / sample.columns + 1, drum % sample.columns + 1)
    characters = sample.alphabets.at(drum).characters
    (shown, wanted) = (characters[card], characters[message[drum]])
    write("undetected slip: row {row}, column {column} shows '{shown}' for '{wanted}'\n")
  }
}

// The cards are quoted if a shell needs that, so that they can be pasted after `--drum=` or
// `--kind=d=`.
fn cards(sample: Sample, orders: Orders, kind: Int) -> Text {
  shlex.quote(sample.alphabets.items[kind].list(orders.items[kind].from_home()[1..]))
}

fn seconds(ticks: Int) -> Text { "{(tick_time * ticks).float_seconds().to_fixed(2)} s" }
