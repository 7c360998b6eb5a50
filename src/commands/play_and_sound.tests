// What `play` draws, and what `sound` writes.
import server/scenarios { run_command, start_command, write_file }
import ../main { flapboard, refusal, with_tool }

with scenarios

test "play draws a frame for each tick, over the one before" {
  frames = ["  ", "33", "22", "11"].map(cards => "┌────┐\n│ {cards} │\n└────┘\n")
  with_tool(() => {
    process = start_command("play countdown --drum 123 --slip-rate 0", has_terminal: true)
    expect process.wait_for_exit(1m) == 0
    expect process.terminal_output().replace("\r", "") == frames.join("\u{1b}[3F")
  })
}

test "play pauses before each message, and takes 50 ms for each tick" {
  with_tool(() => {
    start = Clock.monotonic()
    process = start_command("play countdown --drum 123 --slip-rate 0", has_terminal: true)
    expect process.wait_for_exit(1m) == 0

    // A simulated command takes a few milliseconds of its own, which is less than a tick.
    expect (Clock.monotonic() - start).ms() / 50 == 3 * (24 + 1)
  })
}

test "play needs a terminal that the sign fits" {
  with_tool(() => {
    expect run_command("play countdown")
      == refusal(2, "play needs a terminal of at least 6 columns and 4 lines")
    expect run_command("play -", input: "A\n")
      == refusal(2, "play needs a terminal of at least 5 columns and 4 lines")
    write_file("wide", "A".repeat(200))
    expect start_command("play wide", has_terminal: true).wait_for_exit(1m) == 2
  })
}

test "play fills a terminal of 80 by 24, but for the line that it ends on" {
  with_tool(() => {
    for (columns, rows, exit_code) in [(76, 21, 0), (77, 21, 2), (76, 22, 2)] {
      write_file("blank", "{" ".repeat(columns)}\n".repeat(rows) + "---")
      expect start_command("play blank", has_terminal: true).wait_for_exit(1m) == exit_code
    }
  })
}

test "sound clatters for as long as each message turns, and is silent in the pause" {
  (option, ticks) = each(("", 2), ("--keep-order", 6))
  with_tool(() => {
    process = start_command("sound countdown --drum 123 --motors 1 --slip-rate 0 {option}")
    expect process.wait_for_exit(1m) == 0
    wav = process.stdout_bytes()
    heard = wav[44..].chunks(2400).map(pcm => if pcm.any(byte => byte != 0) { "x" } else { "." })
    expect heard.join("") == ("x".repeat(ticks) + ".".repeat(24)).repeat(3)
  })
}

test "sound isn't written to a terminal" {
  with_tool(() => {
    expect start_command("sound countdown", has_terminal: true).wait_for_exit(1m) == 2
  })
}

// A drum that slips this often would take thousands of years to find home.
test "a sound that's too long is refused without waiting for its end" {
  expect flapboard("sound - --slip-rate 0.999999999999", input: "A\n\n")
    == refusal(1, "the sound is too long for a WAV file")
}

test "play and sound turn each kind's own drums" {
  options = "dots --layout=dcd --slip-rate 0"
  frames = ["   ", "2:2", "1:1"].map(cards => "┌─────┐\n│ {cards} │\n└─────┘\n")
  with_tool(() => {
    write_file("dots", "2:2\n1:1\n")
    player = start_command("play {options}", has_terminal: true)
    expect player.wait_for_exit(1m) == 0
    expect player.terminal_output().replace("\r", "") == frames.join("\u{1b}[3F")

    recorder = start_command("sound {options}")
    expect recorder.wait_for_exit(1m) == 0
    expect recorder.stdout_bytes().size == 44 + 2 * (1 + 24) * 2400
  })
}

// The careful order, BCA, is neither the original nor the fastest, which is CBA.
test "play and sound turn the careful order" {
  options = "stays --layout=p --kind=p=ABC --slip-rate 0 --careful"
  frames = [" ", "B", "C", "A", " ", "B"].map(card => "┌───┐\n│ {card} │\n└───┘\n")
  with_tool(() => {
    write_file("stays", "C\nB\nB\n")
    player = start_command("play {options}", has_terminal: true)
    expect player.wait_for_exit(1m) == 0
    expect player.terminal_output().replace("\r", "") == frames.join("\u{1b}[3F")

    recorder = start_command("sound {options}")
    expect recorder.wait_for_exit(1m) == 0
    expect recorder.stdout_bytes().size == 44 + (2 + 3 + 3 * 24) * 2400
  })
}
