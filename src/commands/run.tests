// The report that `run` prints.
import server/scenarios
import ../main { expect_output, flapboard }

with scenarios

// With this seed, the first drum misses both of its first two flaps.
test "run shows a slip, the search for home, and the correction" {
  expected = """
    2 messages on 1 x 2 drums of 3 cards, with power for 8 motors
    cards after the blank: 12

    message 1 at 0.10 s
    ┌────┐
    │  2 │ **
    └────┘

    message 1 settled in 0.10 s
    ┌────┐
    │  2 │
    └────┘
    clatter ▄▄
    2 flaps fell, 2 missed, 0 slips corrected, 2 motors at most
    undetected slip: row 1, column 1 shows ' ' for '2'

    message 2 at 0.10 s
    ┌────┐
    │ 21 │ ?*
    └────┘

    message 2 at 0.20 s
    ┌────┐
    │ 11 │ *.
    └────┘

    message 2 settled in 0.20 s
    ┌────┐
    │ 11 │
    └────┘
    clatter ██▄▄
    6 flaps fell, 0 missed, 1 slip corrected, 2 motors at most

    0.30 s in all, and 1 message with a wrong card

    """
  arguments = "run - --drum 12 --keep-order --slip-rate 0.2 --seed 2 --frames 2"
  expect_output(arguments, expected, input: "22\n11\n")
}

// With this seed, the first drum misses both of its flaps.
test "a wrong card stays wrong on a drum that never has to turn again" {
  report = flapboard("run - --drum 12 --keep-order --slip-rate 0.2 --seed 2", "22\n21\n22\n").stdout
  expect report.count("undetected slip: row 1, column 1 shows ' ' for '2'\n") == 3
}

test "the frames show a drum that can't wait taking another's power" {
  expected = """
    1 message on 1 x 3 drums of 3 cards, with power for 2 motors
    cards after the blank: AB

    message 1 at 0.05 s
    ┌─────┐
    │ A A │ *.*
    └─────┘

    message 1 at 0.10 s
    ┌─────┐
    │ AAB │ .**
    └─────┘

    message 1 settled in 0.10 s
    ┌─────┐
    │ AAB │
    └─────┘
    clatter ██
    4 flaps fell, 0 missed, 0 slips corrected, 2 motors at most

    0.10 s in all, and 0 messages with a wrong card

    """
  arguments = "run - --drum=AB --keep-order --motors 2 --slip-rate 0 --frames 1"
  expect_output(arguments, expected, input: "AAB\n")
}

test "a repeated message settles at once" {
  expect flapboard("run -", input: "A\nA").stdout
    .contains("message 2 settled in 0.00 s\n┌───┐\n│ A │\n└───┘\nno drum turned\n")
}

test "run takes the times that plan gave" {
  arguments = "run countdown --drum 123 --motors 1 --slip-rate 0"
  expect flapboard(arguments).stdout.contains("\n0.30 s in all, and 0 messages")
  expect flapboard("{arguments} --keep-order").stdout.contains("\n0.90 s in all, and 0 messages")
}

test "the seed alone chooses which flaps are missed" {
  arguments = "run countdown --keep-order --slip-rate 0.2 --seed"
  expect flapboard("{arguments} 7") == flapboard("{arguments} 7")
  expect flapboard("{arguments} 7").stdout != flapboard("{arguments} 8").stdout
}

test "the default drum gains cards as they appear, but none for a byte order mark or CR" {
  expected = """
    2 messages on 1 x 1 drums of 39 cards, with power for 8 motors
    cards after the blank: 'ABCDEFGHIJKLMNOPQRSTUVWXYZ0123456789É:'

    message 1 settled in 1.85 s
    ┌───┐
    │ É │
    └───┘
    clatter █████████████████████████████████████
    37 flaps fell, 0 missed, 0 slips corrected, 1 motor at most

    message 2 settled in 0.05 s
    ┌───┐
    │ : │
    └───┘
    clatter █
    1 flap fell, 0 missed, 0 slips corrected, 1 motor at most

    1.90 s in all, and 0 messages with a wrong card

    """
  expect_output("run - --keep-order --slip-rate 0", expected, input: "\u{feff}É\r\n:\r\n")
}

test "a wide card that no message uses still widens every drum" {
  expected = """
    1 message on 1 x 2 drums of 3 cards, with power for 8 motors
    cards after the blank: 'A東'

    message 1 settled in 0.05 s
    ┌──────┐
    │ A A  │
    └──────┘
    clatter █
    2 flaps fell, 0 missed, 0 slips corrected, 2 motors at most

    0.05 s in all, and 0 messages with a wrong card

    """
  expect_output("run - --drum=A東 --slip-rate 0", expected, input: "AA\n")
}

test "run simulates each kind's original with --keep-order, down a sign taller than its layout" {
  expected = """
    2 messages on 3 x 4 drums of 4 kinds, with power for 12 motors
    kind d, cards after the blank: 0123
    kind g, cards after the blank: ''
    kind p, cards after the blank: AB
    kind t, cards after the blank: OTU

    message 1 settled in 0.15 s
    ┌──────┐
    │ OUT  │
    │ B 2  │
    │ A 1  │
    └──────┘
    clatter ▅▄▂
    14 flaps fell, 0 missed, 0 slips corrected, 7 motors at most

    message 2 settled in 0.20 s
    ┌──────┐
    │ OUT  │
    │ A 1  │
    │      │
    └──────┘
    clatter ▃▃▂▁
    11 flaps fell, 0 missed, 0 slips corrected, 4 motors at most

    0.35 s in all, and 0 messages with a wrong card

    """
  arguments = "run - --layout=tttg/pgdg --kind=d=0123 --keep-order --slip-rate 0 --motors 12"
  expect_output(arguments, expected, input: "OUT\nB 2\nA 1\n---\nOUT\nA 1\n---\n")
}

test "run turns each kind's chosen order, on a sign as tall as its layout" {
  expected = """
    2 messages on 2 x 2 drums of 2 kinds, with power for 1 motor
    kind d, cards after the blank: 21
    kind p, cards after the blank: BA

    message 1 settled in 0.10 s
    ┌────┐
    │ 2B │
    │    │
    └────┘
    clatter ██
    2 flaps fell, 0 missed, 0 slips corrected, 1 motor at most

    message 2 settled in 0.10 s
    ┌────┐
    │ 1A │
    │    │
    └────┘
    clatter ██
    2 flaps fell, 0 missed, 0 slips corrected, 1 motor at most

    0.20 s in all, and 0 messages with a wrong card

    """
  arguments = "run - --layout=dp/dp --kind=d=12 --kind=p=BA --motors 1 --slip-rate 0"
  expect_output(arguments, expected, input: "2B\n1A\n")
}

test "run turns the careful order" {
  expected = """
    3 messages on 1 x 1 drums of 4 cards, with power for 1 motor
    cards after the blank: BCA

    message 1 settled in 0.10 s
    ┌───┐
    │ C │
    └───┘
    clatter ██
    2 flaps fell, 0 missed, 0 slips corrected, 1 motor at most

    message 2 settled in 0.15 s
    ┌───┐
    │ B │
    └───┘
    clatter ███
    3 flaps fell, 0 missed, 0 slips corrected, 1 motor at most

    message 3 settled in 0.00 s
    ┌───┐
    │ B │
    └───┘
    no drum turned

    0.25 s in all, and 0 messages with a wrong card

    """
  expect_output("run - --motors 1 --slip-rate 0 --drum=ABC --careful", expected, input: "C\nB\nB\n")
}

test "--keep-order still simulates the original with --careful" {
  expected = """
    3 messages on 1 x 1 drums of 4 cards, with power for 1 motor
    cards after the blank: ABC

    message 1 settled in 0.15 s
    ┌───┐
    │ C │
    └───┘
    clatter ███
    3 flaps fell, 0 missed, 0 slips corrected, 1 motor at most

    message 2 settled in 0.15 s
    ┌───┐
    │ B │
    └───┘
    clatter ███
    3 flaps fell, 0 missed, 0 slips corrected, 1 motor at most

    message 3 settled in 0.00 s
    ┌───┐
    │ B │
    └───┘
    no drum turned

    0.30 s in all, and 0 messages with a wrong card

    """
  arguments = "run - --motors 1 --slip-rate 0 --drum=ABC --careful --keep-order"
  expect_output(arguments, expected, input: "C\nB\nB\n")
}

test "run doesn't say that a careful order was held back" {
  expected = """
    3 messages on 1 x 1 drums of 3 cards, with power for 1 motor
    cards after the blank: AB

    message 1 settled in 0.05 s
    ┌───┐
    │ A │
    └───┘
    clatter █
    1 flap fell, 0 missed, 0 slips corrected, 1 motor at most

    message 2 settled in 0.05 s
    ┌───┐
    │ B │
    └───┘
    clatter █
    1 flap fell, 0 missed, 0 slips corrected, 1 motor at most

    message 3 settled in 0.00 s
    ┌───┐
    │ B │
    └───┘
    no drum turned

    0.10 s in all, and 0 messages with a wrong card

    """
  expect_output("run - --drum=AB --careful --motors 1 --slip-rate 0", expected, input: "A\nB\nB\n")
}
