// Words the results for the sign maker.
import shlex
import unicode
import ./order { Order }
import ./sample { Sample }
import ./timing { MotorLimit, sample_effort, tick_time }

pub fn heading(sample: Sample, motors: MotorLimit) -> Text {
  messages = sample.messages().size.with_noun("message", "messages")
  cards = sample.alphabet.size().with_noun("card", "cards")
  power = motors.with_noun("motor", "motors")
  "{messages} on {sample.rows()} x {sample.columns} drums of {cards}, with power for {power}\n"
}

pub fn comparison(sample: Sample, chosen: Order, motors: MotorLimit) -> Text {
  var rows: List<List<Text>> = [["", "time", "flaps", "cards after the blank"]]
  for (name, order) in [("original", Order.original(chosen.size)), ("chosen", chosen)] {
    effort = sample_effort(order, sample, motors)
    rows.push([name, seconds(effort.ticks), effort.flaps.with_commas(), cards(sample, order)])
  }

  unicode.format_table(rows, [:left, :right, :right])
}

// The cards are quoted if a shell needs that, so that they can be pasted after `--drum=`.
fn cards(sample: Sample, order: Order) -> Text {
  shlex.quote(sample.alphabet.spell(order.from_home()[1..]))
}

fn seconds(ticks: Int) -> Text { "{(tick_time * ticks).float_seconds().to_fixed(2)} s" }
