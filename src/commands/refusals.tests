// What the commands refuse, and the codes that they exit with.
import server/scenarios { run_command, start_command, write_file }
import ../helpers { consecutive_characters }
import ../main { flapboard, refusal, with_tool }

with scenarios

test "bad messages exit with 1" {
  with_tool(() => {
    expect run_command("plan -", input: "") == refusal(1, "there are no messages")
    expect run_command("plan countdown --drum 13") == refusal(1, "line 2: '2' isn't on the drum")
    expect run_command("plan -", input: "A\u{1b}[2J")
      == refusal(1, "line 1: U+001B can't be printed on a card")
    write_file("binary", [u8(0xff)])
    expect run_command("plan binary") == refusal(1, "the messages aren't UTF-8")
  })
}

test "with no layout, empty lines alone are no messages" {
  expect flapboard("plan -", input: "\n\n") == refusal(1, "there are no messages")
}

test "only the first bad character is refused" {
  expect flapboard("plan - --drum=AB", input: "A\tB\nC\n")
    == refusal(1, "line 1: U+0009 can't be printed on a card")
}

test "an invisible character is named by its code, even with --drum" {
  expect flapboard("plan - --drum AB", input: "A\u{a0}B")
    == refusal(1, "line 1: U+00A0 can't be printed on a card")
}

test "the default drum has room for 219 other characters" {
  expect flapboard("plan -", input: consecutive_characters(0x4e00, 220).join("\n") + "\n")
    == refusal(1, "line 220: there's no room for '仛', as a drum holds 256 cards")
}

test "messages that a layout can't show exit with 1" {
  expect flapboard("plan - --layout=ddd", input: "123\n456 \n")
    == refusal(1, "line 2: it's longer than the layout's 3 columns")
  expect flapboard("run - --layout=pd --kind=d=12", input: "A1\nBA\n")
    == refusal(1, "line 2, column 2: 'A' isn't on kind d")
  expect flapboard("plan - --layout=p", input: consecutive_characters(0x100, 256).join("\n"))
    == refusal(
      1,
      "line 256, column 1: there's no room for 'ǿ' on kind p, as a drum holds 256 cards",
    )
}

test "a bad command line exits with 2" {
  expect flapboard("plan x") == refusal(2, "\"x\": no such file or folder")
  expect flapboard("plan countdown --drum 1231") == refusal(2, "--drum: '1' is on the drum twice")
  expect flapboard("plan countdown --motors 0").exit_code == 2
  for option in ["--frames 0", "--slip-rate 1", "--slip-rate -0.1", "--slip-rate nan"] {
    expect flapboard("run countdown {option}").exit_code == 2
  }
}

test "a bad layout or kind exits with 2, before the file is read" {
  malformed = "--kind: expected a letter from a to z, then = and its cards"
  cases: List<(Text, Text)> = [
    ("--layout=", "--layout: each row needs a letter for each column, as in ddcdd or ttttt/ddcdd"),
    ("--layout=pD", "--layout: a kind is named by a letter from a to z"),
    ("--layout=pd/d", "--layout: the rows must be equally long"),
    ("--layout=pd --drum=", "--drum can't be used with --layout, so give a kind's cards by --kind"),
    ("--kind=d=12", "--kind needs a --layout"),
    ("--layout=pd --kind=", malformed),
    ("--layout=pd --kind=d", malformed),
    ("--layout=pd --kind==12", malformed),
    ("--layout=pd --kind=D=12", malformed),
    ("--layout=pd --kind=pd=12", malformed),
    ("--layout=pd --kind=d=121", "--kind: kind d: '1' is on the drum twice"),
    ("--layout=pd --kind=d= --kind=d=", "--kind: kind d is given twice"),
    ("--layout=pd --kind=x=12", "--kind: the layout has no kind x"),
  ]

  command = each("plan", "run", "play", "sound")
  for (options, message) in cases {
    expect flapboard("{command} missing {options}") == refusal(2, message)
  }
}

test "a reader that goes away ends the tool with 141" {
  with_tool(() => {
    process = start_command("plan countdown")
    process.close_output()
    expect process.wait_for_exit(1m) == 141
  })
}
