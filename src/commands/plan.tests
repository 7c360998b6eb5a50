// The table and the orders that `plan` prints.
import server/scenarios { CommandResult, run_command, write_file }
import ../helpers { consecutive_characters }
import ../main { expect_output, with_tool }

with scenarios

test "plan compares the chosen order with the original" {
  expected = """
    3 messages on 1 x 2 drums of 4 cards, with power for 1 motor
                time  flaps  cards after the blank
    original  0.90 s     18  123
    chosen    0.30 s      6  321

    """
  expect_output("plan countdown --drum 123 --motors 1", expected)
}

test "an empty line is a blank message, which the drum has to turn to" {
  expected = """
    3 messages on 1 x 1 drums of 3 cards, with power for 8 motors
                time  flaps  cards after the blank
    original  0.25 s      5  AB
    chosen    0.20 s      4  BA

    """
  with_tool(() => {
    write_file("signs/door.txt", "B\n\nB\n")
    expect run_command("plan signs/door.txt --drum=AB") == CommandResult { stdout: expected }
  })
}

test "with a layout, plan lists each kind's cards" {
  expected = """
    2 messages on 1 x 3 drums of 2 kinds, with power for 8 motors
                time  flaps
    original  0.20 s      9
    chosen    0.10 s      5
    kind c: 1 drum of 2 cards
      original  :
      chosen    :
    kind d: 2 drums of 3 cards
      original  12
      chosen    21

    """
  expect_output("plan - --layout=dcd", expected, input: "2:2\n1:1\n")
}

test "a kind that no swap helps keeps its order" {
  expected = """
    4 messages on 1 x 3 drums of 2 kinds, with power for 8 motors
                time  flaps
    original  0.40 s     14
    chosen    0.35 s     14
    kind d: 1 drum of 4 cards
      original  123
      chosen    213
    kind p: 2 drums of 3 cards
      original  AB
      chosen    AB

    """
  expect_output("plan - --layout=ppd", expected, input: "AB1\nAB3\nBA2\nBB3\n")
}

test "a sign may have more characters than one drum holds" {
  (latin, cyrillic) = (consecutive_characters(0x100, 130), consecutive_characters(0x400, 130))
  input = List.filled_by(130, at => "{latin[at]}{cyrillic[at]}\n").join("")
  expected = """
    130 messages on 1 x 2 drums of 2 kinds, with power for 8 motors
                time  flaps
    original  6.50 s    260
    chosen    6.50 s    260
    kind a: 1 drum of 131 cards
      original  '{latin.join("")}'
      chosen    '{latin.join("")}'
    kind b: 1 drum of 131 cards
      original  '{cyrillic.join("")}'
      chosen    '{cyrillic.join("")}'

    """
  expect_output("plan - --layout=ab", expected, input)
}

test "a kind may have only the blank" {
  expected = """
    1 message on 2 x 2 drums of 1 kind, with power for 8 motors
                time  flaps
    original  0.00 s      0
    chosen    0.00 s      0
    kind g: 4 drums of 1 card
      original  ''
      chosen    ''

    """
  option = each("", "--kind=g=")
  expect_output("plan - --layout=gg/gg {option}", expected, input: "\n")
}

test "a line of --- is a separator, even with spaces after it and a card to show it" {
  expected = """
    2 messages on 2 x 3 drums of 1 kind, with power for 8 motors
                time  flaps
    original  0.10 s      6
    chosen    0.10 s      6
    kind d: 6 drums of 3 cards
      original  1-
      chosen    1-

    """
  expect_output("plan - --layout=ddd --kind=d=1-", expected, input: "111\n--- \n111\n111\n")
}

test "right-to-left text fills the drums from the left too" {
  expected = """
    1 message on 1 x 2 drums of 2 kinds, with power for 8 motors
                time  flaps
    original  0.05 s      2
    chosen    0.05 s      2
    kind a: 1 drum of 2 cards
      original  '\u{5dc}'
      chosen    '\u{5dc}'
    kind b: 1 drum of 2 cards
      original  '\u{5d0}'
      chosen    '\u{5d0}'

    """
  expect_output("plan - --layout=ab", expected, input: "\u{5dc}\u{5d0}\n")
}

// Side by side, these two Tamil vowel signs are another way to write U+0BCA.
test "a printed order can be given back to --drum, even if two cards could merge" {
  with_tool(() => {
    write_file("signs", "\u{bc6}\n\u{bbe}\n")
    plan = run_command("plan signs").stdout
    cards = plan.words().last() else panic("the chosen order comes last")
    pasted = run_command("run signs --keep-order --slip-rate 0 --drum={cards.trim_chars("'")}")
    expect pasted.stdout.contains("cards after the blank: {cards}\n")
    expect pasted.stdout.ends_with("\n0.10 s in all, and 0 messages with a wrong card\n")
  })
}

test "a kind's printed order can be given back to --kind" {
  with_tool(() => {
    write_file("signs", "\u{bc6}=\n\u{bd7}=\n")
    lines = run_command("plan signs --layout=ab").stdout.lines().map(line => copy line)
    [a, b] = [6, 9].map(at => copy lines[at].trim_prefix("  chosen    ").trim_chars("'"))
      else panic("there are two")
    expect (a, b) == ("\u{bc6}\u{34f}\u{bd7}", "=")
    expect run_command("run signs --layout=ab --keep-order --kind=a={a} --kind b={b}")
      == run_command("run signs --layout=ab")
  })
}
