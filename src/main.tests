// These tests run the real main on a simulated machine.
import server/scenarios { CommandResult, run_command, start_command, write_file }

fn with_tool(scene: fn()) {
  scenarios.run(main, autostart: false, files: [("countdown", "33\n22\n11\n")], scene)
}

fn refusal(exit_code: u8, message: Str) -> CommandResult {
  CommandResult { exit_code, stderr: "flapboard: {message}\n" }
}

test "plan compares the chosen order with the original" with scenarios {
  expected = """
    3 messages on 1 x 2 drums of 4 cards, with power for 1 motor
                time  flaps  cards after the blank
    original  0.90 s     18  123
    chosen    0.30 s      6  321

    """
  with_tool(() => {
    expect run_command("plan countdown --drum 123 --motors 1") == CommandResult { stdout: expected }
  })
}

test "bad messages exit with 1" with scenarios {
  with_tool(() => {
    expect run_command("plan -", input: "") == refusal(1, "there are no messages")
    expect run_command("plan countdown --drum 13") == refusal(1, "line 2: '2' isn't on the drum")
    expect run_command("plan -", input: "A\u{1b}[2J")
      == refusal(1, "line 1: U+001B can't be printed on a card")
    write_file("binary", [u8(0xff)])
    expect run_command("plan binary") == refusal(1, "the messages aren't UTF-8")
  })
}

test "a bad command line exits with 2" with scenarios {
  with_tool(() => {
    expect run_command("plan x") == refusal(2, "\"x\": no such file or folder")
    expect run_command("plan countdown --drum 1231")
      == refusal(2, "--drum: '1' is on the drum twice")
    expect run_command("plan countdown --motors 0").exit_code == 2
  })
}

test "a reader that goes away ends the tool with 141" with scenarios {
  with_tool(() => {
    process = start_command("plan countdown")
    process.close_output()
    expect process.wait_for_exit(1m) == 141
  })
}
