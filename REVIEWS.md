# Reviews

## 2027-01-08, at fccb56c (after `--careful`)

### Bugs

1. **With a kind for each column, planning takes minutes, and ten times what README.md says.** The
   answers weren't wrong.

       python3 -c "import random,string; r=random.Random(1); [print(''.join(r.choices(string.ascii_letters+string.digits,k=26))) for _ in range(10000)]" > lines
       tmp/main plan lines
       tmp/main plan lines --layout=abcdefghijklmnopqrstuvwxyz

   The second plan should take about 9 s. The first takes 0.44 s on four cores, and README.md says
   that on random text 26 kinds take "about twenty times" as long. It took 97 s, and 107 s in another
   run, which is about 220 times, and printed no progress. The file is only 270 KB. Ordinary text does it
   too: 10,000 lines of English, wrapped at 26 columns, took 72 s against 0.74 s. On the random lines,
   five kinds took 16 times as long as one, and two kinds 3.5 times, where README.md says "up to twice".
   With a `---` after every tenth line, the same text on the same 26 kinds took 11 s.

### For the owner to decide

- **Should `--careful` be allowed to be slower?** This is the open question in NOTES.md, and it matters
  on ordinary shop signs. For the four lines `OPEN`, `WELCOME`, ` GOOD NIGHT` and `CLOSED`, it stops at a
  risk of 197, to stay within the original's 4.90 s. The order `OENLCGDPWMIHTSABFJKQRUVXYZ0123456789`
  has a risk of 140 in 5.40 s. Over seeds 1 to 1,000, they had 183 and 126 messages with a wrong card,
  and the original 258. Of 500 such samples, 46 missed the least risk, and `plan` doesn't say when.
- **Should a drum that never has to turn be sent home now and then?** You settled that an unseen slip
  doesn't hold a message back. But if that card never changes, it stays wrong for good. With a line for
  each minute from `00:00` to `23:59`, `run --keep-order --seed 33` has the wrong card for the colon in
  all 1,440 messages. The report does name it each time.
- **Should a sign be able to show `---`?** One such line, meant as "no time yet", turns a file of
  one-line messages into messages of several rows. `123`, `---`, `456`, `789` is read as 2 messages on
  2 x 3 drums, even with `--layout=ddd --kind=d=0123456789-`. Only the heading gives that away in `plan`.

### Tried, with nothing wrong

- 5,606 random samples against a separate model, with and without `--careful`, layouts, given cards
  and CRLF: the times, flaps and risks, that no swap helps, and that careful orders are no riskier than
  the fast ones. Every tick of `run` was checked at slip rates up to 0.5, for the motor limit, forward
  turns, the counts and the wrong cards.
- That `run` and `sound` give the same bytes with the printed orders and `--keep-order`, and that `play`
  on a pseudo-terminal shows the frames of `run`. 1,788 orders with quotes, dashes, flags and vowel
  signs were pasted back through a shell.
- Empty and blank files, byte order marks, lone CRs, near misses for `---`, the program's own output as
  its input, extreme numbers, repeated options, a full disk, and closed input and output.
- Drums of 256 cards, 100,000 messages, a slip rate of 0.99999, and a sound too long for a WAV file.
  `--careful` took up to nine times as long as the fast plan, where README.md reports six.

## 2027-01-08, at 04db0c3 (a second look at the same code)

Bug 1 above hasn't been fixed, and its questions are still open. Times are on four cores.

### Bugs

1. **A file of 1 KB takes over a minute to plan, if one large drum steps through its cards.** The answer
   was right in the end.

       python3 -c "import random; b=[chr(0x4e00+i) for i in range(255)]; random.Random(1).shuffle(b); print('\n'.join(b))" > cards
       tmp/main plan cards --layout=a

   That's 255 messages of one character each, on a drum within the limit. It should take a few seconds at
   most: the best order is just that of the file, and 1,000 lines of 12 characters on 256 cards take 3 s.
   It took 110 s and 95 s, on one core and with no progress shown, and 150 s with `--careful`. With 60,
   120 and 180 cards it took 0.1 s, 3.4 s and 22 s. A classroom sign that shows the 240 kanji of Japan's
   first two school years, a year at a time and in the order of their readings, took 45 s. The case is
   narrow: the same kanji took under a second at two or four to a line, or when `--drum` gave them in
   the file's order. Unlike the bug above, it needs only one kind.

### For the owner to decide

- **Is it all right that `--careful` does little for a sign that already has the fast order?** This is
  the open question in NOTES.md again. On the cafe sample with
  `--drum=DJYABXWKRNCQVGIHZSTPMOLFU0123456789E`, which is what `plan` chooses, it only lowers the risk from
  1,185 to 1,131, where it reaches 427 from the default drum. Over seeds 1 to 100, that's 98 messages
  with a wrong card against 43. Nothing says that the original's time held it back.
- **Should Hebrew and Arabic be laid out from the right?** They're accepted, and the first letter goes on
  the leftmost drum: with `--layout=abcd`, the line `שלום` puts `ש` on kind a. A real sign would spell the word
  backward, and a terminal that reorders such text would hide that. Reversing each line in the file gets round it.
- **How long may a large plan take?** README.md gives 4 s for 100,000 departure boards of 320 drums, and
  mine took 12 s. With 256 cards, 10,000 lines of 12 characters took 14 s, or 53 s with `--careful`, and
  100,000 such lines took 198 s.
- **Should one message that's far taller than the rest get a warning?** Add 5,000 one-line messages to a file
  of 1,000 boards, and they're read as one message of 5,000 rows, to which every board is padded. `plan`
  took 35 s, where each part alone takes 0.3 s or less. On a small scale, `samples/departures.txt` joined to
  itself is 11 messages of 6 rows, since it doesn't end in `---`. Only the heading gives that away in `plan`.

### Tried, with nothing wrong

- That nothing changed without `--careful`, against a build of c56fc21: the same bytes and exit codes from
  `plan`, `run` and `sound` on 3,000 random samples, and the same bytes on five large inputs, in times
  within a tenth of each other. One core and four chose the same order.
- That on 1,720 small samples, the fast order never beat the careful one at equal or less risk.
  README.md's tables for the departures, its third cafe message, and its counts of 43, 57 and 113.
- 141,449 letters, digits, symbols and spacing marks, 120 to a drum. Each was shown as written and read back
  by `--kind`, but for 232 Hangul jamo with no width, which are refused as NOTES.md says.
- The WAV's samples, with 1 to 100,000 motors: its length fits its header, and next to nothing clips
  (under 0.001%). The rate of missed flaps over 319 million pulses, at 0.001, 0.00001 and 0.0000001.
- `play` in tmux, with wide cards in a window that just fits, and its pace, typed messages, Ctrl-C, SIGTERM and
  SIGHUP. Pressing Enter while it plays leaves a spare top border, and does no other harm.
- Links, a loop of links, a slow pipe, a folder, odd file names, a file cut inside a character, UTF-16,
  and output appended to the input file.
