# Reviews

## 2027-01-08, at fccb56c (after `--careful`)

### Bugs

1. **With a kind for each column, planning takes minutes, and ten times what README.md says.** The
   answers weren't wrong.

       python3 -c "import random,string; r=random.Random(1); [print(''.join(r.choices(string.ascii_letters+string.digits,k=26))) for _ in range(10000)]" > lines
       tmp/main plan lines
       tmp/main plan lines --layout=abcdefghijklmnopqrstuvwxyz

   The second plan should take about 9 s. The first takes 0.44 s on four cores, and README.md says
   that on random text 26 kinds take "about twenty times" as long. It took 97 s, and 107 s in another
   run, which is about 220 times, and printed no progress. The file is only 270 KB. Ordinary text does it
   too: 10,000 lines of English, wrapped at 26 columns, took 72 s against 0.74 s. On the random lines,
   five kinds took 16 times as long as one, and two kinds 3.5 times, where README.md says "up to twice".
   With a `---` after every tenth line, the same text on the same 26 kinds took 11 s.

### For the owner to decide

- **Should `--careful` be allowed to be slower?** This is the open question in NOTES.md, and it matters
  on ordinary shop signs. For the four lines `OPEN`, `WELCOME`, ` GOOD NIGHT` and `CLOSED`, it stops at a
  risk of 197, to stay within the original's 4.90 s. The order `OENLCGDPWMIHTSABFJKQRUVXYZ0123456789`
  has a risk of 140 in 5.40 s. Over seeds 1 to 1,000, they had 183 and 126 messages with a wrong card,
  and the original 258. Of 500 such samples, 46 missed the least risk, and `plan` doesn't say when.
- **Should a drum that never has to turn be sent home now and then?** You settled that an unseen slip
  doesn't hold a message back. But if that card never changes, it stays wrong for good. With a line for
  each minute from `00:00` to `23:59`, `run --keep-order --seed 33` has the wrong card for the colon in
  all 1,440 messages. The report does name it each time.
- **Should a sign be able to show `---`?** One such line, meant as "no time yet", turns a file of
  one-line messages into messages of several rows. `123`, `---`, `456`, `789` is read as 2 messages on
  2 x 3 drums, even with `--layout=ddd --kind=d=0123456789-`. Only the heading gives that away in `plan`.

### Tried, with nothing wrong

- 5,606 random samples against a separate model, with and without `--careful`, layouts, given cards
  and CRLF: the times, flaps and risks, that no swap helps, and that careful orders are no riskier than
  the fast ones. Every tick of `run` was checked at slip rates up to 0.5, for the motor limit, forward
  turns, the counts and the wrong cards.
- That `run` and `sound` give the same bytes with the printed orders and `--keep-order`, and that `play`
  on a pseudo-terminal shows the frames of `run`. 1,788 orders with quotes, dashes, flags and vowel
  signs were pasted back through a shell.
- Empty and blank files, byte order marks, lone CRs, near misses for `---`, the program's own output as
  its input, extreme numbers, repeated options, a full disk, and closed input and output.
- Drums of 256 cards, 100,000 messages, a slip rate of 0.99999, and a sound too long for a WAV file.
  `--careful` took up to nine times as long as the fast plan, where README.md reports six.
