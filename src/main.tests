// These tests run the real main on a simulated machine.
import server/scenarios { CommandResult, run_command, start_command, write_file }

fn with_tool(scene: fn()) {
  scenarios.run(main, autostart: false, files: [("countdown", "33\n22\n11\n")], scene)
}

fn refusal(exit_code: u8, message: Str) -> CommandResult {
  CommandResult { exit_code, stderr: "flapboard: {message}\n" }
}

test "plan compares the chosen order with the original" with scenarios {
  expected = """
    3 messages on 1 x 2 drums of 4 cards, with power for 1 motor
                time  flaps  cards after the blank
    original  0.90 s     18  123
    chosen    0.30 s      6  321

    """
  with_tool(() => {
    expect run_command("plan countdown --drum 123 --motors 1") == CommandResult { stdout: expected }
  })
}

// With this seed, the first drum misses both of its first two flaps.
test "run shows a slip, the search for home, and the correction" with scenarios {
  expected = """
    2 messages on 1 x 2 drums of 3 cards, with power for 8 motors
    cards after the blank: 12

    message 1 at 0.10 s
    ┌────┐
    │  2 │ **
    └────┘

    message 1 settled in 0.10 s
    ┌────┐
    │  2 │
    └────┘
    clatter ▄▄
    2 flaps fell, 2 missed, 0 slips corrected, 2 motors at most
    undetected slip: row 1, column 1 shows ' ' for '2'

    message 2 at 0.10 s
    ┌────┐
    │ 21 │ ?*
    └────┘

    message 2 at 0.20 s
    ┌────┐
    │ 11 │ *.
    └────┘

    message 2 settled in 0.20 s
    ┌────┐
    │ 11 │
    └────┘
    clatter ██▄▄
    6 flaps fell, 0 missed, 1 slip corrected, 2 motors at most

    0.30 s in all, and 1 message with a wrong card

    """
  arguments = "run - --drum 12 --keep-order --slip-rate 0.2 --seed 2 --frames 2"
  with_tool(() => {
    expect run_command(arguments, input: "22\n11\n") == CommandResult { stdout: expected }
  })
}

test "run takes the times that plan gave" with scenarios {
  arguments = "run countdown --drum 123 --motors 1 --slip-rate 0"
  with_tool(() => {
    expect run_command(arguments).stdout.contains("\n0.30 s in all, and 0 messages")
    expect run_command("{arguments} --keep-order").stdout
      .contains("\n0.90 s in all, and 0 messages")
  })
}

test "a repeated message settles at once" with scenarios {
  with_tool(() => {
    expect run_command("run -", input: "A\nA").stdout
      .contains("message 2 settled in 0.00 s\n┌───┐\n│ A │\n└───┘\nno drum turned\n")
  })
}

test "play draws a frame for each tick, over the one before" with scenarios {
  frames = ["  ", "33", "22", "11"].map(cards => "┌────┐\n│ {cards} │\n└────┘\n")
  with_tool(() => {
    process = start_command("play countdown --drum 123 --slip-rate 0", has_terminal: true)
    expect process.wait_for_exit(1m) == 0
    expect process.terminal_output().replace("\r", "") == frames.join("\u{1b}[3F")
  })
}

test "play needs a terminal that the sign fits" with scenarios {
  with_tool(() => {
    expect run_command("play countdown")
      == refusal(2, "play needs a terminal of at least 6 columns and 4 lines")
    write_file("wide", "A".repeat(200))
    expect start_command("play wide", has_terminal: true).wait_for_exit(1m) == 2
  })
}

test "play fills a terminal of 80 by 24, but for the line that it ends on" with scenarios {
  with_tool(() => {
    for (columns, rows, exit_code) in [(76, 21, 0), (77, 21, 2), (76, 22, 2)] {
      write_file("blank", "{" ".repeat(columns)}\n".repeat(rows) + "---")
      expect start_command("play blank", has_terminal: true).wait_for_exit(1m) == exit_code
    }
  })
}

test "play pauses before each message, and takes 50 ms for each tick" with scenarios {
  with_tool(() => {
    start = Clock.monotonic()
    process = start_command("play countdown --drum 123 --slip-rate 0", has_terminal: true)
    expect process.wait_for_exit(1m) == 0

    // A simulated command takes a few milliseconds of its own, which is less than a tick.
    expect (Clock.monotonic() - start).ms() / 50 == 3 * (24 + 1)
  })
}

test "sound clatters for as long as each message turns, and is silent in the pause" with scenarios {
  (option, ticks) = each(("", 2), ("--keep-order", 6))
  with_tool(() => {
    process = start_command("sound countdown --drum 123 --motors 1 --slip-rate 0 {option}")
    expect process.wait_for_exit(1m) == 0
    wav = process.stdout_bytes()
    heard = wav[44..].chunks(2400).map(pcm => if pcm.any(byte => byte != 0) { "x" } else { "." })
    expect heard.join("") == ("x".repeat(ticks) + ".".repeat(24)).repeat(3)
  })
}

test "the seed alone chooses which flaps are missed" with scenarios {
  arguments = "run countdown --keep-order --slip-rate 0.2 --seed"
  with_tool(() => {
    expect run_command("{arguments} 7") == run_command("{arguments} 7")
    expect run_command("{arguments} 7").stdout != run_command("{arguments} 8").stdout
  })
}

test "sound isn't written to a terminal" with scenarios {
  with_tool(() => {
    expect start_command("sound countdown", has_terminal: true).wait_for_exit(1m) == 2
  })
}

test "bad messages exit with 1" with scenarios {
  with_tool(() => {
    expect run_command("plan -", input: "") == refusal(1, "there are no messages")
    expect run_command("plan countdown --drum 13") == refusal(1, "line 2: '2' isn't on the drum")
    expect run_command("plan -", input: "A\u{1b}[2J")
      == refusal(1, "line 1: U+001B can't be printed on a card")
    write_file("binary", [u8(0xff)])
    expect run_command("plan binary") == refusal(1, "the messages aren't UTF-8")
  })
}

test "a bad command line exits with 2" with scenarios {
  with_tool(() => {
    expect run_command("plan x") == refusal(2, "\"x\": no such file or folder")
    expect run_command("plan countdown --drum 1231")
      == refusal(2, "--drum: '1' is on the drum twice")
    expect run_command("plan countdown --motors 0").exit_code == 2
    for option in ["--frames 0", "--slip-rate 1", "--slip-rate -0.1", "--slip-rate nan"] {
      expect run_command("run countdown {option}").exit_code == 2
    }
  })
}

test "a reader that goes away ends the tool with 141" with scenarios {
  with_tool(() => {
    process = start_command("plan countdown")
    process.close_output()
    expect process.wait_for_exit(1m) == 141
  })
}

// Side by side, these two Tamil vowel signs are another way to write U+0BCA.
test "a printed order can be given back to --drum, even if two cards could merge" with scenarios {
  with_tool(() => {
    write_file("signs", "\u{bc6}\n\u{bbe}\n")
    plan = run_command("plan signs").stdout
    cards = plan.words().last() else panic("the chosen order comes last")
    pasted = run_command("run signs --keep-order --slip-rate 0 --drum={cards.trim_chars("'")}")
    expect pasted.stdout.contains("cards after the blank: {cards}\n")
    expect pasted.stdout.ends_with("\n0.10 s in all, and 0 messages with a wrong card\n")
  })
}

// A drum that slips this often would take thousands of years to find home.
test "a sound that's too long is refused without waiting for its end" with scenarios {
  with_tool(() => {
    expect run_command("sound - --slip-rate 0.999999999999", input: "A\n\n")
      == refusal(1, "the sound is too long for a WAV file")
  })
}

test "an invisible character is named by its code, even with --drum" with scenarios {
  with_tool(() => {
    expect run_command("plan - --drum AB", input: "A\u{a0}B")
      == refusal(1, "line 1: U+00A0 can't be printed on a card")
  })
}
