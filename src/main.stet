// The command line: reads the messages, and prints what the other modules make of them.
import cli
import io
import system
import tasks
import ./alphabet { Alphabet }
import ./frame
import ./layout { ByKind, Layout }
import ./mechanism { Faults, Mechanism, SlipRate }
import ./planner
import ./report
import ./risk { total_risk }
import ./sample { GivenCards, Sample }
import ./sign { Sign }
import ./sound { Recording }
import ./timing { MotorLimit, pause_ticks, tick_time, total_ticks }

// Plans and simulates a split-flap sign. FILE has a message on each line, or messages of several
// rows with a line of --- between them. Use - for standard input.
data Options {
  drum: Text?,  // the original cards after the blank (default: A-Z, 0-9 and any others)
  layout: Text?,  // a letter for each column's kind of drum, as in ddcdd or ttttt/ddcdd
  kinds: List<Text>,  // a kind's original cards, as in d=0123456789 (default: those that it shows)
  motors: MotorLimit = 8,  // how many motors may run at once
  careful: Bool,  // plan for fewer wrong cards, in no more time than the original order takes
  keep_order: Bool,  // simulate the original order, without planning
  slip_rate: SlipRate = 0.001,  // the chance that a simulated flap is missed
  seed: Int = 1,  // chooses which flaps are missed
  command: Command,
}

type Command =
  | plan(file: cli.FileOrDash)             // find a faster order for the cards
  | run(file: cli.FileOrDash, RunOptions)  // print each message's frame, clatter and settling time
  | play(file: cli.FileOrDash)             // watch the sign change in the terminal
  | sound(file: cli.FileOrDash)            // write the clatter to standard output as a WAV

data RunOptions {
  frames: FrameInterval?,  // also print a frame every N ticks of 50 ms
}

type FrameInterval = Int where it >= 1, "must be at least 1"

Options is cli.Cli {
  drum as "--drum CARDS",
  layout as "--layout ROWS",
  kinds as "--kind LETTER=CARDS",
  slip_rate as "--slip-rate P",
  command as "COMMAND"
}

RunOptions is cli.Cli

// Whichever command shows a message, its sign has the order, power and faults that were asked for.
claim before Sign.show(sign, _, _) {
  any cli.read<Options>(_, _, _, _, _) returned options {
    any read_sample returned sample { is_built_for(sign, sample, options) }
  }
}

// The order that `plan` prints is the one that those signs have.
claim before report.comparison(sample, chosen, motors, is_careful) {
  any cli.read<Options>(_, _, _, _, _) returned options {
    motors == options.motors
      and is_careful == options.careful
      and chosen == planner.plan(sample, motors, options.careful)
  }
}

spec fn is_built_for(sign: Sign, sample: Sample, options: Options) -> Bool {
  original = sample.original_orders()
  chosen = planner.plan(sample, options.motors, options.careful)
  sign.orders == (if options.keep_order { original } else { chosen })
    and sample.has_cards_of(sign.orders)
    and sign.controller.motor_limit == options.motors
    and sign.mechanism.slip_rate == options.slip_rate
    and total_ticks(sign.orders, sample.screens, options.motors)
      <= total_ticks(original, sample.screens, options.motors)
    and (not options.careful
      or total_risk(sign.orders, sample.messages()) <= total_risk(original, sample.messages()))
}

// Each of these holds the message for the user.
type Failure = bad_messages(Text) | bad_usage(Text) | read_failed(Text) | write_failed(Text)

// The options are checked before the file is read.
fn read_sample(file: cli.FileOrDash, options: Options) -> Sample {
  given = given_cards(options)
  bytes = io.reader_or_stdin(file.path()).read_all() catch e { fail Failure.read_failed("{e}") }
  text = bytes.utf8() else fail Failure.bad_messages("the messages aren't UTF-8")
  Sample.parse(text, given) catch e { fail Failure.bad_messages(e.message()) }
}

fn given_cards(options: Options) -> GivenCards {
  if options.layout is some(rows) { parse_kinds(rows, options) } else { parse_drum(options) }
}

fn parse_drum(options: Options) -> GivenCards {
  if not options.kinds.is_empty() { fail Failure.bad_usage("--kind needs a --layout") }
  drum = options.drum.map(text => Alphabet.parse(text)) catch e {
    fail Failure.bad_usage("--drum: {e.message()}")
  }

  ByKind.uniform(drum)
}

fn parse_kinds(rows: Str, options: Options) -> GivenCards {
  if options.drum is not none {
    fail Failure.bad_usage("--drum can't be used with --layout, so give a kind's cards by --kind")
  }

  layout = Layout.parse(rows) catch e { fail Failure.bad_usage("--layout: {e.message}") }
  var given = List<Alphabet?>.filled(layout.letters.size, none)
  for option in options.kinds {
    (letter, cards) = split_kind(option)
      else fail Failure.bad_usage("--kind: expected a letter from a to z, then = and its cards")

    kind = layout.letters.find(letter)
      else fail Failure.bad_usage("--kind: the layout has no kind {letter}")
    if given[kind] is not none {
      fail Failure.bad_usage("--kind: kind {letter} is given twice")
    }

    given[kind] = Alphabet.parse(cards) catch e {
      fail Failure.bad_usage("--kind: kind {letter}: {e.message()}")
    }
  }

  ByKind(layout, given)
}

fn split_kind(option: Str) -> (Char, Str)? {
  (name, cards) = option.cut('=')
  if name.char_list() is [letter] and letter is 'a'..='z' { (letter, try cards) } else { none }
}

fn print(output: [u8]) {
  io.with_stdout(add => add(output)) catch e {
    fail Failure.write_failed("the output is incomplete: {e.text()}")
  }
}

fn print_plan(sample: Sample, options: Options) {
  print(report.heading(sample, options.motors))
  chosen = planner.plan(sample, options.motors, options.careful)
  print(report.comparison(sample, chosen, options.motors, is_careful: options.careful))
}

fn build_sign(sample: Sample, options: Options) -> Sign {
  claim is_built_for(result, sample, options)

  orders = if options.keep_order {
    sample.original_orders()
  } else {
    planner.plan(sample, options.motors, options.careful)
  }

  faults = Faults { slip_rate: options.slip_rate, seed: options.seed }
  Sign.new(orders, sample.drum_count, options.motors, faults)
}

fn print_run(sample: Sample, options: Options, frames: FrameInterval?) {
  var sign = build_sign(sample, options)
  report.simulation(edit sign, sample, frames, text => print(text))
}

// Each frame is drawn over the last. No terminal mode is changed, so Ctrl-C is safe at any time.
fn play(sample: Sample, options: Options) {
  (width, height) = frame.size(sample)
  fits = Terminal.size(:output) is :ok(columns, lines) and columns >= width and lines > height
  if not fits {
    fail Failure.bad_usage(
      "play needs a terminal of at least {width} columns and {height + 1} lines"
    )
  }

  var sign = build_sign(sample, options)
  print(frame.still(sign, sample))
  for message in sample.messages() {
    _ = tasks.sleep(tick_time * pause_ticks)
    _ = sign.show(message, (turning, _) => {
      _ = tasks.sleep(tick_time)
      print("\u{1b}[{height}F{frame.still(turning, sample)}")
    })
  }
}

fn print_sound(sample: Sample, options: Options) {
  // Whatever slips, the simulation goes no further than the first tick that a WAV file can't hold.
  claim Mechanism.begin_tick.calls.size <= sound.max_ticks + 1

  if Terminal.is_terminal(:output) {
    fail Failure.bad_usage("send the sound to a file or a player")
  }

  recording = record(sample, options) catch _ {
    fail Failure.bad_messages("the sound is too long for a WAV file")
  }

  recording.write_wav(piece => print(piece))
}

fn record(sample: Sample, options: Options) -> Recording fails sound.TooLong {
  var sign = build_sign(sample, options), recording = Recording.new()
  for message in sample.messages() {
    invariant Mechanism.begin_tick.calls.size <= recording.clatter.size

    _ = sign.show(message, (turning, _) => recording.add_tick(turning.flaps_in_tick()))
    for _ in 0..pause_ticks { recording.add_tick(0) }
  }

  recording
}

fn execute(options: Options) {
  match options.command {
    :plan(file) => print_plan(read_sample(file, options), options)
    :run(file, run) => print_run(read_sample(file, options), options, run.frames)
    :play(file) => play(read_sample(file, options), options)
    :sound(file) => print_sound(read_sample(file, options), options)
  }
}

fn report_error(exit_code: u8, message: Str) -> u8 {
  io.report(exit_code, "flapboard: {system.unquoted_line(message)}")
}

fn main() -> u8 {
  options = cli.read<Options>("flapboard") catch e { return cli.report(e) }
  execute(options) catch failure {
    return match failure {
      :bad_messages(message) => report_error(1, message)
      :bad_usage(message) | :read_failed(message) => report_error(2, message)
      :write_failed(message) => report_error(3, message)
    }
  }

  0
}
