// What `--careful` adds to a plan.
import server/scenarios
import ../main { expect_output, flapboard }

with scenarios

test "with --careful, plan has a column for risk" {
  expected = """
    5 messages on 1 x 2 drums of 4 cards, with power for 8 motors
                time  flaps  risk  cards after the blank
    original  0.60 s     20    22  ABC
    chosen    0.55 s     15    17  CAB

    """
  expect_output("plan - --drum=ABC --careful", expected, input: "CC\nBA\nBC\nCA\nAC\n")
}

test "with a layout, risk is the last column" {
  expected = """
    5 messages on 1 x 3 drums of 2 kinds, with power for 8 motors
                time  flaps  risk
    original  0.55 s     25    27
    chosen    0.50 s     19    26
    kind d: 2 drums of 4 cards
      original  123
      chosen    132
    kind p: 1 drum of 3 cards
      original  AB
      chosen    BA

    """
  expect_output("plan - --layout=pdd --careful", expected, input: "B12\nA31\nB23\nB23\nA11\n")
}

test "a large risk is written and aligned as the flaps are" {
  expected = """
    2 messages on 1 x 300 drums of 3 cards, with power for 8 motors
                time  flaps   risk  cards after the blank
    original  3.75 s    600  1,200  XA
    chosen    1.90 s    300    600  AX

    """
  expect_output("plan - --drum=XA --careful", expected, input: ("A".repeat(300) + "\n").repeat(2))
}

test "between equal risks, --careful chooses less time" {
  expected = """
    2 messages on 1 x 2 drums of 3 cards, with power for 8 motors
                time  flaps  risk  cards after the blank
    original  0.20 s      8     6  AB
    chosen    0.10 s      4     6  BA

    """
  expect_output("plan - --drum=AB --careful", expected, input: "BB\nAA\n")
}

test "with no gain, --careful keeps the original" {
  expected = """
    3 messages on 1 x 2 drums of 3 cards, with power for 8 motors
                time  flaps  risk  cards after the blank
    original  0.30 s      8     8  AB
    chosen    0.30 s      8     8  AB

    """
  expect_output("plan - --drum=AB --careful", expected, input: "AB\nBA\nAA\n")
}

test "--careful keeps the original if less risk would be slower, and says so" {
  expected = """
    3 messages on 1 x 1 drums of 3 cards, with power for 8 motors
                time  flaps  risk  cards after the blank
    original  0.10 s      2     5  AB
    chosen    0.10 s      2     5  AB
    slower orders can lower the risk to 4

    """
  expect_output("plan - --drum=AB --careful", expected, input: "A\nB\nB\n")
}

test "a careful plan that gains may still be held back" {
  expected = """
    4 messages on 1 x 2 drums of 4 cards, with power for 8 motors
                time  flaps  risk  cards after the blank
    original  0.45 s     14    20  ABC
    chosen    0.35 s     12    15  BCA
    slower orders can lower the risk to 12

    """
  expect_output("plan - --drum=ABC --careful", expected, input: "BC\nCA\nBC\nCC\n")
}

test "the least risk comes after the kinds" {
  expected = """
    4 messages on 1 x 2 drums of 2 kinds, with power for 8 motors
                time  flaps  risk
    original  0.35 s     11    16
    chosen    0.30 s      8    13
    kind d: 1 drum of 4 cards
      original  123
      chosen    231
    kind p: 1 drum of 3 cards
      original  AB
      chosen    BA
    slower orders can lower the risk to 12

    """
  expect_output("plan - --layout=pd --careful", expected, input: "B2\nB3\nB1\nA3\n")
}

test "the least risk is written as in the table" {
  expected = """
    3 messages on 1 x 300 drums of 3 cards, with power for 8 motors
                time  flaps   risk  cards after the blank
    original  3.80 s    600  1,500  AB
    chosen    3.80 s    600  1,500  AB
    slower orders can lower the risk to 1,200

    """
  input = ["A", "B", "B"].map(card => card.repeat(300) + "\n").join("")
  expect_output("plan - --drum=AB --careful", expected, input)
}

test "a shop is told what the original's time cost it" {
  plan = flapboard("plan - --careful", input: "OPEN\nWELCOME\n GOOD NIGHT\nCLOSED\n").stdout
  expect plan.ends_with("\nslower orders can lower the risk to 140\n")
}

test "a drum with its commonest cards first keeps the least risk" {
  arguments = "plan - --careful --drum=OECDGLNHIMPSTWABFJKQRUVXYZ0123456789"
  plan = flapboard(arguments, input: "OPEN\nWELCOME\n GOOD NIGHT\nCLOSED\n").stdout
  expect plan.lines().size == 4 and plan.lines()[3].contains(" 140 ")
}
