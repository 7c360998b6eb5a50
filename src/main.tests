// These tests run the real main on a simulated machine.
import server/scenarios { CommandResult, run_command, start_command, write_file }
import ./helpers { consecutive_characters }

with scenarios

fn with_tool(scene: fn()) {
  scenarios.run(main, autostart: false, files: [("countdown", "33\n22\n11\n")], scene)
}

// Runs one command, on a machine of its own.
fn flapboard(arguments: Str, input: Str = "") -> CommandResult {
  var outcome: CommandResult? = none
  with_tool(() => { outcome = run_command(arguments, input) })
  outcome else panic("the scene has run")
}

// The command succeeds, and prints exactly this.
fn expect_output(arguments: Str, expected: Str, input: Str = "") {
  expect flapboard(arguments, input) == CommandResult { stdout: expected }
}

fn refusal(exit_code: u8, message: Str) -> CommandResult {
  CommandResult { exit_code, stderr: "flapboard: {message}\n" }
}

test "plan compares the chosen order with the original" {
  expected = """
    3 messages on 1 x 2 drums of 4 cards, with power for 1 motor
                time  flaps  cards after the blank
    original  0.90 s     18  123
    chosen    0.30 s      6  321

    """
  expect_output("plan countdown --drum 123 --motors 1", expected)
}

// With this seed, the first drum misses both of its first two flaps.
test "run shows a slip, the search for home, and the correction" {
  expected = """
    2 messages on 1 x 2 drums of 3 cards, with power for 8 motors
    cards after the blank: 12

    message 1 at 0.10 s
    ┌────┐
    │  2 │ **
    └────┘

    message 1 settled in 0.10 s
    ┌────┐
    │  2 │
    └────┘
    clatter ▄▄
    2 flaps fell, 2 missed, 0 slips corrected, 2 motors at most
    undetected slip: row 1, column 1 shows ' ' for '2'

    message 2 at 0.10 s
    ┌────┐
    │ 21 │ ?*
    └────┘

    message 2 at 0.20 s
    ┌────┐
    │ 11 │ *.
    └────┘

    message 2 settled in 0.20 s
    ┌────┐
    │ 11 │
    └────┘
    clatter ██▄▄
    6 flaps fell, 0 missed, 1 slip corrected, 2 motors at most

    0.30 s in all, and 1 message with a wrong card

    """
  arguments = "run - --drum 12 --keep-order --slip-rate 0.2 --seed 2 --frames 2"
  expect_output(arguments, expected, input: "22\n11\n")
}

test "run takes the times that plan gave" {
  arguments = "run countdown --drum 123 --motors 1 --slip-rate 0"
  expect flapboard(arguments).stdout.contains("\n0.30 s in all, and 0 messages")
  expect flapboard("{arguments} --keep-order").stdout.contains("\n0.90 s in all, and 0 messages")
}

test "a repeated message settles at once" {
  expect flapboard("run -", input: "A\nA").stdout
    .contains("message 2 settled in 0.00 s\n┌───┐\n│ A │\n└───┘\nno drum turned\n")
}

test "play draws a frame for each tick, over the one before" {
  frames = ["  ", "33", "22", "11"].map(cards => "┌────┐\n│ {cards} │\n└────┘\n")
  with_tool(() => {
    process = start_command("play countdown --drum 123 --slip-rate 0", has_terminal: true)
    expect process.wait_for_exit(1m) == 0
    expect process.terminal_output().replace("\r", "") == frames.join("\u{1b}[3F")
  })
}

test "play needs a terminal that the sign fits" {
  with_tool(() => {
    expect run_command("play countdown")
      == refusal(2, "play needs a terminal of at least 6 columns and 4 lines")
    expect run_command("play -", input: "A\n")
      == refusal(2, "play needs a terminal of at least 5 columns and 4 lines")
    write_file("wide", "A".repeat(200))
    expect start_command("play wide", has_terminal: true).wait_for_exit(1m) == 2
  })
}

test "play fills a terminal of 80 by 24, but for the line that it ends on" {
  with_tool(() => {
    for (columns, rows, exit_code) in [(76, 21, 0), (77, 21, 2), (76, 22, 2)] {
      write_file("blank", "{" ".repeat(columns)}\n".repeat(rows) + "---")
      expect start_command("play blank", has_terminal: true).wait_for_exit(1m) == exit_code
    }
  })
}

test "play pauses before each message, and takes 50 ms for each tick" {
  with_tool(() => {
    start = Clock.monotonic()
    process = start_command("play countdown --drum 123 --slip-rate 0", has_terminal: true)
    expect process.wait_for_exit(1m) == 0

    // A simulated command takes a few milliseconds of its own, which is less than a tick.
    expect (Clock.monotonic() - start).ms() / 50 == 3 * (24 + 1)
  })
}

test "sound clatters for as long as each message turns, and is silent in the pause" {
  (option, ticks) = each(("", 2), ("--keep-order", 6))
  with_tool(() => {
    process = start_command("sound countdown --drum 123 --motors 1 --slip-rate 0 {option}")
    expect process.wait_for_exit(1m) == 0
    wav = process.stdout_bytes()
    heard = wav[44..].chunks(2400).map(pcm => if pcm.any(byte => byte != 0) { "x" } else { "." })
    expect heard.join("") == ("x".repeat(ticks) + ".".repeat(24)).repeat(3)
  })
}

test "the seed alone chooses which flaps are missed" {
  arguments = "run countdown --keep-order --slip-rate 0.2 --seed"
  expect flapboard("{arguments} 7") == flapboard("{arguments} 7")
  expect flapboard("{arguments} 7").stdout != flapboard("{arguments} 8").stdout
}

test "sound isn't written to a terminal" {
  with_tool(() => {
    expect start_command("sound countdown", has_terminal: true).wait_for_exit(1m) == 2
  })
}

test "bad messages exit with 1" {
  with_tool(() => {
    expect run_command("plan -", input: "") == refusal(1, "there are no messages")
    expect run_command("plan countdown --drum 13") == refusal(1, "line 2: '2' isn't on the drum")
    expect run_command("plan -", input: "A\u{1b}[2J")
      == refusal(1, "line 1: U+001B can't be printed on a card")
    write_file("binary", [u8(0xff)])
    expect run_command("plan binary") == refusal(1, "the messages aren't UTF-8")
  })
}

test "a bad command line exits with 2" {
  expect flapboard("plan x") == refusal(2, "\"x\": no such file or folder")
  expect flapboard("plan countdown --drum 1231") == refusal(2, "--drum: '1' is on the drum twice")
  expect flapboard("plan countdown --motors 0").exit_code == 2
  for option in ["--frames 0", "--slip-rate 1", "--slip-rate -0.1", "--slip-rate nan"] {
    expect flapboard("run countdown {option}").exit_code == 2
  }
}

test "a reader that goes away ends the tool with 141" {
  with_tool(() => {
    process = start_command("plan countdown")
    process.close_output()
    expect process.wait_for_exit(1m) == 141
  })
}

// Side by side, these two Tamil vowel signs are another way to write U+0BCA.
test "a printed order can be given back to --drum, even if two cards could merge" {
  with_tool(() => {
    write_file("signs", "\u{bc6}\n\u{bbe}\n")
    plan = run_command("plan signs").stdout
    cards = plan.words().last() else panic("the chosen order comes last")
    pasted = run_command("run signs --keep-order --slip-rate 0 --drum={cards.trim_chars("'")}")
    expect pasted.stdout.contains("cards after the blank: {cards}\n")
    expect pasted.stdout.ends_with("\n0.10 s in all, and 0 messages with a wrong card\n")
  })
}

// A drum that slips this often would take thousands of years to find home.
test "a sound that's too long is refused without waiting for its end" {
  expect flapboard("sound - --slip-rate 0.999999999999", input: "A\n\n")
    == refusal(1, "the sound is too long for a WAV file")
}

test "an invisible character is named by its code, even with --drum" {
  expect flapboard("plan - --drum AB", input: "A\u{a0}B")
    == refusal(1, "line 1: U+00A0 can't be printed on a card")
}

test "with a layout, plan lists each kind's cards" {
  expected = """
    2 messages on 1 x 3 drums of 2 kinds, with power for 8 motors
                time  flaps
    original  0.20 s      9
    chosen    0.10 s      5
    kind c: 1 drum of 2 cards
      original  :
      chosen    :
    kind d: 2 drums of 3 cards
      original  12
      chosen    21

    """
  expect_output("plan - --layout=dcd", expected, input: "2:2\n1:1\n")
}

test "a kind that no swap helps keeps its order" {
  expected = """
    4 messages on 1 x 3 drums of 2 kinds, with power for 8 motors
                time  flaps
    original  0.40 s     14
    chosen    0.35 s     14
    kind d: 1 drum of 4 cards
      original  123
      chosen    213
    kind p: 2 drums of 3 cards
      original  AB
      chosen    AB

    """
  expect_output("plan - --layout=ppd", expected, input: "AB1\nAB3\nBA2\nBB3\n")
}

test "run simulates each kind's original with --keep-order, down a sign taller than its layout" {
  expected = """
    2 messages on 3 x 4 drums of 4 kinds, with power for 12 motors
    kind d, cards after the blank: 0123
    kind g, cards after the blank: ''
    kind p, cards after the blank: AB
    kind t, cards after the blank: OTU

    message 1 settled in 0.15 s
    ┌──────┐
    │ OUT  │
    │ B 2  │
    │ A 1  │
    └──────┘
    clatter ▅▄▂
    14 flaps fell, 0 missed, 0 slips corrected, 7 motors at most

    message 2 settled in 0.20 s
    ┌──────┐
    │ OUT  │
    │ A 1  │
    │      │
    └──────┘
    clatter ▃▃▂▁
    11 flaps fell, 0 missed, 0 slips corrected, 4 motors at most

    0.35 s in all, and 0 messages with a wrong card

    """
  arguments = "run - --layout=tttg/pgdg --kind=d=0123 --keep-order --slip-rate 0 --motors 12"
  expect_output(arguments, expected, input: "OUT\nB 2\nA 1\n---\nOUT\nA 1\n---\n")
}

test "run turns each kind's chosen order, on a sign as tall as its layout" {
  expected = """
    2 messages on 2 x 2 drums of 2 kinds, with power for 1 motor
    kind d, cards after the blank: 21
    kind p, cards after the blank: BA

    message 1 settled in 0.10 s
    ┌────┐
    │ 2B │
    │    │
    └────┘
    clatter ██
    2 flaps fell, 0 missed, 0 slips corrected, 1 motor at most

    message 2 settled in 0.10 s
    ┌────┐
    │ 1A │
    │    │
    └────┘
    clatter ██
    2 flaps fell, 0 missed, 0 slips corrected, 1 motor at most

    0.20 s in all, and 0 messages with a wrong card

    """
  arguments = "run - --layout=dp/dp --kind=d=12 --kind=p=BA --motors 1 --slip-rate 0"
  expect_output(arguments, expected, input: "2B\n1A\n")
}

test "a sign may have more characters than one drum holds" {
  (latin, cyrillic) = (consecutive_characters(0x100, 130), consecutive_characters(0x400, 130))
  input = List.filled_by(130, at => "{latin[at]}{cyrillic[at]}\n").join("")
  expected = """
    130 messages on 1 x 2 drums of 2 kinds, with power for 8 motors
                time  flaps
    original  6.50 s    260
    chosen    6.50 s    260
    kind a: 1 drum of 131 cards
      original  '{latin.join("")}'
      chosen    '{latin.join("")}'
    kind b: 1 drum of 131 cards
      original  '{cyrillic.join("")}'
      chosen    '{cyrillic.join("")}'

    """
  expect_output("plan - --layout=ab", expected, input)
}

test "a kind may have only the blank" {
  expected = """
    1 message on 2 x 2 drums of 1 kind, with power for 8 motors
                time  flaps
    original  0.00 s      0
    chosen    0.00 s      0
    kind g: 4 drums of 1 card
      original  ''
      chosen    ''

    """
  option = each("", "--kind=g=")
  expect_output("plan - --layout=gg/gg {option}", expected, input: "\n")
}

test "a kind's printed order can be given back to --kind" {
  with_tool(() => {
    write_file("signs", "\u{bc6}=\n\u{bd7}=\n")
    lines = run_command("plan signs --layout=ab").stdout.lines().map(line => copy line)
    [a, b] = [6, 9].map(at => copy lines[at].trim_prefix("  chosen    ").trim_chars("'"))
      else panic("there are two")
    expect (a, b) == ("\u{bc6}\u{34f}\u{bd7}", "=")
    expect run_command("run signs --layout=ab --keep-order --kind=a={a} --kind b={b}")
      == run_command("run signs --layout=ab")
  })
}

test "play and sound turn each kind's own drums" {
  options = "dots --layout=dcd --slip-rate 0"
  frames = ["   ", "2:2", "1:1"].map(cards => "┌─────┐\n│ {cards} │\n└─────┘\n")
  with_tool(() => {
    write_file("dots", "2:2\n1:1\n")
    player = start_command("play {options}", has_terminal: true)
    expect player.wait_for_exit(1m) == 0
    expect player.terminal_output().replace("\r", "") == frames.join("\u{1b}[3F")

    recorder = start_command("sound {options}")
    expect recorder.wait_for_exit(1m) == 0
    expect recorder.stdout_bytes().size == 44 + 2 * (1 + 24) * 2400
  })
}

test "messages that a layout can't show exit with 1" {
  expect flapboard("plan - --layout=ddd", input: "123\n456 \n")
    == refusal(1, "line 2: it's longer than the layout's 3 columns")
  expect flapboard("run - --layout=pd --kind=d=12", input: "A1\nBA\n")
    == refusal(1, "line 2, column 2: 'A' isn't on kind d")
  expect flapboard("plan - --layout=p", input: consecutive_characters(0x100, 256).join("\n"))
    == refusal(
      1,
      "line 256, column 1: there's no room for 'ǿ' on kind p, as a drum holds 256 cards",
    )
}

test "a bad layout or kind exits with 2, before the file is read" {
  malformed = "--kind: expected a letter from a to z, then = and its cards"
  cases: List<(Text, Text)> = [
    ("--layout=", "--layout: each row needs a letter for each column, as in ddcdd or ttttt/ddcdd"),
    ("--layout=pD", "--layout: a kind is named by a letter from a to z"),
    ("--layout=pd/d", "--layout: the rows must be equally long"),
    ("--layout=pd --drum=", "--drum can't be used with --layout, so give a kind's cards by --kind"),
    ("--kind=d=12", "--kind needs a --layout"),
    ("--layout=pd --kind=", malformed),
    ("--layout=pd --kind=d", malformed),
    ("--layout=pd --kind==12", malformed),
    ("--layout=pd --kind=D=12", malformed),
    ("--layout=pd --kind=pd=12", malformed),
    ("--layout=pd --kind=d=121", "--kind: kind d: '1' is on the drum twice"),
    ("--layout=pd --kind=d= --kind=d=", "--kind: kind d is given twice"),
    ("--layout=pd --kind=x=12", "--kind: the layout has no kind x"),
  ]

  command = each("plan", "run", "play", "sound")
  for (options, message) in cases {
    expect flapboard("{command} missing {options}") == refusal(2, message)
  }
}

test "with --careful, plan has a column for risk" {
  expected = """
    5 messages on 1 x 2 drums of 4 cards, with power for 8 motors
                time  flaps  risk  cards after the blank
    original  0.60 s     20    22  ABC
    chosen    0.55 s     15    17  CAB

    """
  expect_output("plan - --drum=ABC --careful", expected, input: "CC\nBA\nBC\nCA\nAC\n")
}

test "with a layout, risk is the last column" {
  expected = """
    5 messages on 1 x 3 drums of 2 kinds, with power for 8 motors
                time  flaps  risk
    original  0.55 s     25    27
    chosen    0.50 s     19    26
    kind d: 2 drums of 4 cards
      original  123
      chosen    132
    kind p: 1 drum of 3 cards
      original  AB
      chosen    BA

    """
  expect_output("plan - --layout=pdd --careful", expected, input: "B12\nA31\nB23\nB23\nA11\n")
}

test "between equal risks, --careful chooses less time" {
  expected = """
    2 messages on 1 x 2 drums of 3 cards, with power for 8 motors
                time  flaps  risk  cards after the blank
    original  0.20 s      8     6  AB
    chosen    0.10 s      4     6  BA

    """
  expect_output("plan - --drum=AB --careful", expected, input: "BB\nAA\n")
}

test "with no gain, --careful keeps the original" {
  expected = """
    3 messages on 1 x 2 drums of 3 cards, with power for 8 motors
                time  flaps  risk  cards after the blank
    original  0.30 s      8     8  AB
    chosen    0.30 s      8     8  AB

    """
  expect_output("plan - --drum=AB --careful", expected, input: "AB\nBA\nAA\n")
}

test "a large risk is written and aligned as the flaps are" {
  expected = """
    2 messages on 1 x 300 drums of 3 cards, with power for 8 motors
                time  flaps   risk  cards after the blank
    original  3.75 s    600  1,200  XA
    chosen    1.90 s    300    600  AX

    """
  expect_output("plan - --drum=XA --careful", expected, input: ("A".repeat(300) + "\n").repeat(2))
}

test "run turns the careful order" {
  expected = """
    3 messages on 1 x 1 drums of 4 cards, with power for 1 motor
    cards after the blank: BCA

    message 1 settled in 0.10 s
    ┌───┐
    │ C │
    └───┘
    clatter ██
    2 flaps fell, 0 missed, 0 slips corrected, 1 motor at most

    message 2 settled in 0.15 s
    ┌───┐
    │ B │
    └───┘
    clatter ███
    3 flaps fell, 0 missed, 0 slips corrected, 1 motor at most

    message 3 settled in 0.00 s
    ┌───┐
    │ B │
    └───┘
    no drum turned

    0.25 s in all, and 0 messages with a wrong card

    """
  expect_output("run - --motors 1 --slip-rate 0 --drum=ABC --careful", expected, input: "C\nB\nB\n")
}

test "--keep-order still simulates the original with --careful" {
  expected = """
    3 messages on 1 x 1 drums of 4 cards, with power for 1 motor
    cards after the blank: ABC

    message 1 settled in 0.15 s
    ┌───┐
    │ C │
    └───┘
    clatter ███
    3 flaps fell, 0 missed, 0 slips corrected, 1 motor at most

    message 2 settled in 0.15 s
    ┌───┐
    │ B │
    └───┘
    clatter ███
    3 flaps fell, 0 missed, 0 slips corrected, 1 motor at most

    message 3 settled in 0.00 s
    ┌───┐
    │ B │
    └───┘
    no drum turned

    0.30 s in all, and 0 messages with a wrong card

    """
  arguments = "run - --motors 1 --slip-rate 0 --drum=ABC --careful --keep-order"
  expect_output(arguments, expected, input: "C\nB\nB\n")
}

test "--careful keeps the original if less risk would be slower, and says so" {
  expected = """
    3 messages on 1 x 1 drums of 3 cards, with power for 8 motors
                time  flaps  risk  cards after the blank
    original  0.10 s      2     5  AB
    chosen    0.10 s      2     5  AB
    slower orders can lower the risk to 4

    """
  expect_output("plan - --drum=AB --careful", expected, input: "A\nB\nB\n")
}

test "a careful plan that gains may still be held back" {
  expected = """
    4 messages on 1 x 2 drums of 4 cards, with power for 8 motors
                time  flaps  risk  cards after the blank
    original  0.45 s     14    20  ABC
    chosen    0.35 s     12    15  BCA
    slower orders can lower the risk to 12

    """
  expect_output("plan - --drum=ABC --careful", expected, input: "BC\nCA\nBC\nCC\n")
}

test "the least risk comes after the kinds" {
  expected = """
    4 messages on 1 x 2 drums of 2 kinds, with power for 8 motors
                time  flaps  risk
    original  0.35 s     11    16
    chosen    0.30 s      8    13
    kind d: 1 drum of 4 cards
      original  123
      chosen    231
    kind p: 1 drum of 3 cards
      original  AB
      chosen    BA
    slower orders can lower the risk to 12

    """
  expect_output("plan - --layout=pd --careful", expected, input: "B2\nB3\nB1\nA3\n")
}

test "the least risk is written as in the table" {
  expected = """
    3 messages on 1 x 300 drums of 3 cards, with power for 8 motors
                time  flaps   risk  cards after the blank
    original  3.80 s    600  1,500  AB
    chosen    3.80 s    600  1,500  AB
    slower orders can lower the risk to 1,200

    """
  input = ["A", "B", "B"].map(card => card.repeat(300) + "\n").join("")
  expect_output("plan - --drum=AB --careful", expected, input)
}

test "a shop is told what the original's time cost it" {
  plan = flapboard("plan - --careful", input: "OPEN\nWELCOME\n GOOD NIGHT\nCLOSED\n").stdout
  expect plan.ends_with("\nslower orders can lower the risk to 140\n")
}

test "a drum with its commonest cards first keeps the least risk" {
  arguments = "plan - --careful --drum=OECDGLNHIMPSTWABFJKQRUVXYZ0123456789"
  plan = flapboard(arguments, input: "OPEN\nWELCOME\n GOOD NIGHT\nCLOSED\n").stdout
  expect plan.lines().size == 4 and plan.lines()[3].contains(" 140 ")
}

test "run doesn't say that a careful order was held back" {
  expected = """
    3 messages on 1 x 1 drums of 3 cards, with power for 1 motor
    cards after the blank: AB

    message 1 settled in 0.05 s
    ┌───┐
    │ A │
    └───┘
    clatter █
    1 flap fell, 0 missed, 0 slips corrected, 1 motor at most

    message 2 settled in 0.05 s
    ┌───┐
    │ B │
    └───┘
    clatter █
    1 flap fell, 0 missed, 0 slips corrected, 1 motor at most

    message 3 settled in 0.00 s
    ┌───┐
    │ B │
    └───┘
    no drum turned

    0.10 s in all, and 0 messages with a wrong card

    """
  expect_output("run - --drum=AB --careful --motors 1 --slip-rate 0", expected, input: "A\nB\nB\n")
}

// The careful order, BCA, is neither the original nor the fastest, which is CBA.
test "play and sound turn the careful order" {
  options = "stays --layout=p --kind=p=ABC --slip-rate 0 --careful"
  frames = [" ", "B", "C", "A", " ", "B"].map(card => "┌───┐\n│ {card} │\n└───┘\n")
  with_tool(() => {
    write_file("stays", "C\nB\nB\n")
    player = start_command("play {options}", has_terminal: true)
    expect player.wait_for_exit(1m) == 0
    expect player.terminal_output().replace("\r", "") == frames.join("\u{1b}[3F")

    recorder = start_command("sound {options}")
    expect recorder.wait_for_exit(1m) == 0
    expect recorder.stdout_bytes().size == 44 + (2 + 3 + 3 * 24) * 2400
  })
}

test "a line of --- is a separator, even with spaces after it and a card to show it" {
  expected = """
    2 messages on 2 x 3 drums of 1 kind, with power for 8 motors
                time  flaps
    original  0.10 s      6
    chosen    0.10 s      6
    kind d: 6 drums of 3 cards
      original  1-
      chosen    1-

    """
  expect_output("plan - --layout=ddd --kind=d=1-", expected, input: "111\n--- \n111\n111\n")
}

test "right-to-left text fills the drums from the left too" {
  expected = """
    1 message on 1 x 2 drums of 2 kinds, with power for 8 motors
                time  flaps
    original  0.05 s      2
    chosen    0.05 s      2
    kind a: 1 drum of 2 cards
      original  '\u{5dc}'
      chosen    '\u{5dc}'
    kind b: 1 drum of 2 cards
      original  '\u{5d0}'
      chosen    '\u{5d0}'

    """
  expect_output("plan - --layout=ab", expected, input: "\u{5dc}\u{5d0}\n")
}

test "an empty line is a blank message, which the drum has to turn to" {
  expected = """
    3 messages on 1 x 1 drums of 3 cards, with power for 8 motors
                time  flaps  cards after the blank
    original  0.25 s      5  AB
    chosen    0.20 s      4  BA

    """
  with_tool(() => {
    write_file("signs/door.txt", "B\n\nB\n")
    expect run_command("plan signs/door.txt --drum=AB") == CommandResult { stdout: expected }
  })
}

test "the default drum gains cards as they appear, but none for a byte order mark or CR" {
  expected = """
    2 messages on 1 x 1 drums of 39 cards, with power for 8 motors
    cards after the blank: 'ABCDEFGHIJKLMNOPQRSTUVWXYZ0123456789É:'

    message 1 settled in 1.85 s
    ┌───┐
    │ É │
    └───┘
    clatter █████████████████████████████████████
    37 flaps fell, 0 missed, 0 slips corrected, 1 motor at most

    message 2 settled in 0.05 s
    ┌───┐
    │ : │
    └───┘
    clatter █
    1 flap fell, 0 missed, 0 slips corrected, 1 motor at most

    1.90 s in all, and 0 messages with a wrong card

    """
  expect_output("run - --keep-order --slip-rate 0", expected, input: "\u{feff}É\r\n:\r\n")
}

test "the frames show a drum that can't wait taking another's power" {
  expected = """
    1 message on 1 x 3 drums of 3 cards, with power for 2 motors
    cards after the blank: AB

    message 1 at 0.05 s
    ┌─────┐
    │ A A │ *.*
    └─────┘

    message 1 at 0.10 s
    ┌─────┐
    │ AAB │ .**
    └─────┘

    message 1 settled in 0.10 s
    ┌─────┐
    │ AAB │
    └─────┘
    clatter ██
    4 flaps fell, 0 missed, 0 slips corrected, 2 motors at most

    0.10 s in all, and 0 messages with a wrong card

    """
  arguments = "run - --drum=AB --keep-order --motors 2 --slip-rate 0 --frames 1"
  expect_output(arguments, expected, input: "AAB\n")
}

test "a wide card that no message uses still widens every drum" {
  expected = """
    1 message on 1 x 2 drums of 3 cards, with power for 8 motors
    cards after the blank: 'A東'

    message 1 settled in 0.05 s
    ┌──────┐
    │ A A  │
    └──────┘
    clatter █
    2 flaps fell, 0 missed, 0 slips corrected, 2 motors at most

    0.05 s in all, and 0 messages with a wrong card

    """
  expect_output("run - --drum=A東 --slip-rate 0", expected, input: "AA\n")
}

test "the default drum has room for 219 other characters" {
  expect flapboard("plan -", input: consecutive_characters(0x4e00, 220).join("\n") + "\n")
    == refusal(1, "line 220: there's no room for '仛', as a drum holds 256 cards")
}

test "only the first bad character is refused" {
  expect flapboard("plan - --drum=AB", input: "A\tB\nC\n")
    == refusal(1, "line 1: U+0009 can't be printed on a card")
}

test "with no layout, empty lines alone are no messages" {
  expect flapboard("plan -", input: "\n\n") == refusal(1, "there are no messages")
}
