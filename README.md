# Clattering Flap Board

A split-flap sign shows each character by turning a drum of hinged cards, and the drums only turn
forward. `flapboard` is for someone who makes such a sign. It takes your typical messages and swaps the
cards into an order that changes between them faster. Then it simulates the sign, with motors that
share a power limit, flaps that get missed, and a home sensor on each drum that fires once a turn.

It's proved that every order has each card exactly once, that the chosen orders are never slower on
your messages than the originals, that the motor limit is never exceeded, and that a detected slip is
corrected before a message is complete. How good the orders are, and how they're printed, is only
tested. [What's proved](#whats-proved) and [What's only tested](#whats-only-tested) have the details.

With Stet installed, build the program in this folder. The examples run from here too, and `…` marks
output that's left out.

    stet build -o tmp/flapboard

## Plan the drums

Write your typical messages in a file, which is called the *sample*. It has a message on each line, or
messages of several rows with a *separator*, a line of `---`, between them. Then give it to `plan`.

    $ tmp/flapboard plan samples/departures.txt
    6 messages on 3 x 18 drums of 39 cards, with power for 8 motors
                 time  flaps  cards after the blank
    original  23.30 s  3,707  'ABCDEFGHIJKLMNOPQRSTUVWXYZ0123456789:Ü'
    chosen    14.70 s  2,344  '0L:4173S582U9RCNEÜIPBWZMFATXJHYVO6QKGD'

Each row gives the time to show the whole sample from a blank sign, the number of flaps that fall, and
the cards in the order to fit them, after the blank card. You can paste an order after `--drum=`.

The search stops when no swap helps, so there may be a better order still. It gains most when your
messages follow a pattern: going from A to B and back takes a whole turn in any order.

## Run the sign

`run` plans the drums in the same way, and then simulates each message and reports how it went.

    $ tmp/flapboard run samples/cafe.txt --slip-rate 0.005
    …
    message 3 settled in 1.15 s
    ┌──────────────┐
    │  IOT SCONES  │
    └──────────────┘
    clatter ██████▇█▇▇▇▇▆▄▅▅▅▅▄▄▃▃▂
    137 flaps fell, 2 missed, 1 slip corrected, 8 motors at most
    undetected slip: row 1, column 2 shows 'I' for 'H'
    …

The controller can't see the cards. It detects a slip when a drum should have reached its blank card
and the sensor stays silent, and it corrects that before the message is complete. A flap that's
missed after the blank leaves a wrong card showing until the drum next comes round. A wrong card on a
drum that never has to turn again, like a clock's colon, stays wrong.

`--frames N` also prints a frame every N ticks of 50 ms. Beside it are the motors: `*` is powered,
`?` is powered and seeking home after a slip, and `.` is off.

    $ tmp/flapboard run samples/departures.txt --frames 12
    …
    message 1 at 0.60 s
    ┌────────────────────┐
    │ 08:15 UUU2S      4 │ ......****........
    │ 0:LL0              │ .****.............
    │                    │ ..................
    └────────────────────┘
    …

`play` shows the sign changing in your terminal, and `sound` writes its clatter as a WAV file.

    tmp/flapboard play samples/departures.txt
    tmp/flapboard sound samples/departures.txt > tmp/clatter.wav

## Mix kinds of drum

A digit needn't turn past 26 letters. `--layout` has a letter for each column, naming its kind of
drum, and each kind has its own cards and its own order. All four commands take it.

    $ tmp/flapboard plan samples/departures.txt --layout=ddcddgttttttttttgp
    6 messages on 3 x 18 drums of 5 kinds, with power for 8 motors
                time  flaps
    original  9.65 s  1,526
    chosen    6.60 s  1,045
    kind c: 3 drums of 2 cards
      original  :
      chosen    :
    kind d: 12 drums of 10 cards
      original  012345789
      chosen    820971345
    …

Rows may differ, as in `--layout=ttttt/ddcdd`, and the last repeats down the sign. A line that's
longer than the layout is refused. A kind gets just the characters that your sample shows on its
drums, so kind d has no 6 here. To give it cards of your own, add `--kind=d=0123456789`.

## Show fewer wrong cards

The farther a card is from the blank, the more flaps can be missed unseen on the way to it. Its place
is 0 for the blank, 1 for the next card, and so on. The *risk* is the sum of the places of the cards
that your sample shows, over every drum of every message. `--careful` plans for less risk, and between
equal risks for less time, and then fewer flaps. All four commands take it, with or without a layout.

    $ tmp/flapboard plan samples/cafe.txt --careful
    7 messages on 1 x 12 drums of 37 cards, with power for 8 motors
                 time  flaps  risk  cards after the blank
    original  11.35 s  1,431   790  ABCDEFGHIJKLMNOPQRSTUVWXYZ0123456789
    chosen    11.20 s  1,165   427  ONESTAGDRFHCIMPLKUBQJVWXYZ0123456789

Over seeds 1 to 100, this order has 43 messages with a wrong card. The original has 57, and the fast
order, which takes 8.40 s, has 113.

A careful order is still never slower than the original. Where the least risk would take longer than
that, you get as little as the planner can find in the original's time, which may be the original.
The *least risk* is the lowest that any orders of the same cards have. If the chosen ones have more,
`plan` ends by saying so:

    $ printf 'OPEN\nWELCOME\n GOOD NIGHT\nCLOSED\n' > tmp/shop.txt
    $ tmp/flapboard plan tmp/shop.txt --careful
    4 messages on 1 x 11 drums of 37 cards, with power for 8 motors
                time  flaps  risk  cards after the blank
    original  4.90 s    428   283  ABCDEFGHIJKLMNOPQRSTUVWXYZ0123456789
    chosen    4.90 s    436   197  CDESGLITHKMNOPWRFJUVQXYZ0123456789BA
    slower orders can lower the risk to 140

That line goes by risk alone. Many orders can share the least risk, and the planner doesn't time them
all, so now and then such an order is no slower.

If you'll accept the time of those orders, give the cards by `--drum`, from the one that your sample
shows most often to the one that it shows least, and then any spare ones. That order has the least risk.
`--careful` keeps it that low, and looks for a faster order among cards that are shown equally often.

    $ grep -v '^--- *$' tmp/shop.txt | grep -o '[^ ]' | sort | uniq -c | sort -srn | awk '{ printf "%s", $2 }'
    OECDGLNHIMPSTW
    $ tmp/flapboard plan tmp/shop.txt --careful --drum=OECDGLNHIMPSTWABFJKQRUVXYZ0123456789
    4 messages on 1 x 11 drums of 37 cards, with power for 8 motors
                time  flaps  risk  cards after the blank
    original  5.70 s    472   140  OECDGLNHIMPSTWABFJKQRUVXYZ0123456789
    chosen    5.25 s    436   140  OENGDLCSIMPHTWABFJKQRUVXYZ0123456789

With a layout, give each kind's cards by `--kind` in the same way, counting only what its own drums show.

## Options and limits

| Option | Meaning | Default |
|-|-|-|
| `--drum=CARDS` | The original cards after the blank, up to 255 | A-Z, 0-9, then any others in the messages |
| `--layout=ROWS` | The kind of each column's drums, from a to z, in place of `--drum` | All drums are alike |
| `--kind=d=CARDS` | Kind d's original cards after the blank, up to 255 | Those that its drums show, in rising order |
| `--motors N` | How many motors may run at once | 8 |
| `--careful` | Plan for fewer wrong cards, in no more time than the original takes | |
| `--keep-order` | Simulate the original order, without planning | |
| `--slip-rate P` | The chance that a simulated flap is missed | 0.001 |
| `--seed N` | Chooses which flaps are missed | 1 |

A line of `---`, even with spaces after it, is always a separator, and can't be shown. One is enough to
make all the other lines rows, so `123`, `---`, `456`, `789` is two messages, and the second has two
rows.

Characters fill the drums from the left, in the file's order. So a line of a right-to-left script,
such as Hebrew or Arabic, must be written reversed.

The program exits with 1 for bad messages, 2 for a bad command line or a file that can't be read, and 3
if its results couldn't be written. If their reader goes away, as with `| head`, it exits with 141.

A drum of any kind takes four bytes, and four more while it's in the queue for power, however long it
turns. Each message of the sample takes a byte for every drum of the sign. The planner needs four
bytes for each drum, and tries 32 orders at a time in vector lanes.

These times for `plan` were measured on four cores of an AMD EPYC with AVX-512, with the default 8
motors. Without AVX-512, the ones that were tried took up to 1.6 times as long.

| Sample | Drums | Time | With `--careful` |
|-|-|-:|-:|
| 100,000 departure boards of 10 x 32, with random times and 16 places | The default | 3 s | 8 s |
| 10,000 lines of 26 random letters and digits | The default, with 63 cards | 0.12 s | 0.24 s |
| The same | 2 kinds, in turn | 0.15 s | 0.14 s |
| The same | 26 kinds, one for each column | 4.3 s | 3.6 s |
| 10,000 lines of 12 random characters out of 255 | One kind of 256 cards | 2.4 s | 0.9 s |
| 100,000 such lines | The same | 20 s | 7 s |
| 255 lines, each with a different character, shuffled | One drum of 256 cards | 0.2 s | 0.2 s |

Planning times vary between samples of one size. Four draws of 10,000 lines on 256 cards took from 2.1 s
to 7.8 s, where the table says 2.4 s.

The time grows with the sample, with the square of a kind's cards, and with the number of kinds, since
the planner goes round them until none gains. A large drum that goes through its cards in nearly the
same order each time can take a few seconds, even for a short sample. `--careful` may search three times.

## What's proved

All of this holds with any mix of kinds. Without a layout, the drums are all of one kind.

**The cards**
- Every order has each of its kind's cards exactly once, and no character is on two cards of a kind.
- The cards of `--drum` or `--kind` are exactly the characters that you wrote, and the sample adds none
  and takes none away. Text is first put in Unicode's composed form (NFC). A list of cards may have an
  invisible *divider*, U+034F, which keeps two cards from merging and is skipped.
- If a sample is accepted, its lines are grouped into messages as described above. Each message is laid
  out in full from the top left, on cards of each drum's own kind, and the rest of the sign is blank.
- Once a layout has been read, the sign is exactly as wide as it is, and at least as tall. A drum is of
  the kind in its row and column, or in the last row if it's below that.
- Whatever slips, a drum only shows its own kind's cards.

**The orders**
- The chosen orders' planned time is never more than the originals', with or without `--careful`.
  That's the time for the whole sample, from a blank sign, with no missed flap. One message may get
  slower.
- With `--careful`, the chosen orders never have more risk than the originals. The risk that `plan`
  works out is the sum described above. That less risk means fewer wrong cards isn't proved, and no test
  checks it. It was only measured, as on the cafe sample above.
- `plan --careful` makes its line about slower orders exactly when some orders of the same cards have less
  risk than the chosen ones. Some orders have the risk that it names, and none have less. That the line
  is printed last, and by no other command, is only tested.
- The sign that `run`, `play` or `sound` turns has the orders that `plan` chooses for the same
  options, or the originals with `--keep-order`. It has the motor limit and the slip rate that you
  gave.

**The motors**
- No tick of any change powers more motors than the limit, whatever slips.
- In a tick, no drum is pulsed twice. Each stays where it is, or is powered and turns forward one card.

**Slips**
- A slip is detected when a drum should have reached its blank card and its sensor stays silent. That
  never happens unless the drum has missed a flap.
- A message isn't complete until every drum with a detected slip has really come round to its blank.
- When a message is complete, a drum shows the wrong card only if it has missed a flap since its blank
  card last fell.
- As long as no flap has been missed, each change ends with exactly the message showing, in exactly
  the planned time.
- At `--slip-rate 0` no flap is missed, and no change runs past its planned time. The total that `run`
  works out is then the sample's planned time, with no wrong card.

**The sound**
- Whatever slips, `sound` stops simulating at a fixed limit, which is about a day of sound. That this
  is just what a WAV file can hold is only tested.

The proofs are about the simulated drums, whose sensors never fail. They start from the file's text,
take Stet's libraries on trust for line endings and NFC, and stop at the cards and numbers that are
to be printed.

## What's only tested

Tests check each of these, but none of them is proved.

- The file and the options are read correctly, including the layout's letters and which kind a `--kind`
  is for.
- The right samples are refused, and the sign is the smallest that fits the sample and any layout.
- Where you don't give the original cards, the default drum starts with A-Z and 0-9, and a kind has no
  spare cards and starts in rising order.
- All that's printed or played is right. That covers the table and orders of `plan`, the frames, the map
  of motors, the rows and columns of undetected slips, the other figures in a report, the pace of `play`
  and the sound.
- `play` and `sound` go through the messages in order, and a printed order reads back as `--drum` or
  `--kind`.
- Messages complete when flaps are missed, and flaps are missed at the rate that you asked for.
- The planner finishes, finds gains, and leaves no swap that would help. Its search isn't proved, but
  each order that it finds is scored again by proved code, and is kept only if it's better.
- The planner takes only seconds on samples with many kinds, or with large drums that step through
  their cards. `test/speed.py` times those, and needs Python 3 and `stet test --thorough --scripts`.
- `--careful` lowers the risk, breaks ties by time and then flaps, keeps the originals if it finds no
  gain, and has no more risk than the fast orders.
- A drum takes the bytes given above, and `run` needs no more memory for a longer change.

## What's checked as it runs

The program as a whole isn't proved free of panics. An index or a sum that the compiler can't prove
safe is checked as it runs, and would stop the tool with exit code 101. So would a character of an
accepted sample that turned out to have no card.
