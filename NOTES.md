# Notes

## Rules that must always hold
1. Each drum has every character that I need at its position exactly once, and only ever shows its own
   kind's cards.
2. The orders that I'm given, together, are never slower on my sample than the ones I started with.
   That's the whole sample, shown once from a blank sign with no slips. With `--careful`, they never
   have more risk either.
3. No more motors run at once than my power supply allows, whatever kinds of drum share it.
4. A message isn't declared complete while a slip that was detected is still uncorrected. A slip that
   no sensor has seen doesn't hold it back.
5. A drum only turns forward, one card at a time.
6. When no flap is missed, the sign shows exactly my message, in exactly the time that was planned.
7. A drum takes only a few bytes, with any mix of kinds.
8. `run`, `play` and `sound` turn the very orders that `plan` prints for the same options, unless I
   give `--keep-order`.
9. The planner stops only when no swap of two cards within one kind helps the whole sign. A swap helps
   if it saves time, or saves flaps in the same time. With `--careful`, less risk comes before both,
   a swap that would break rule 2 doesn't help, and the orders have no more risk than those chosen
   without it.
10. `plan --careful` ends with "slower orders can lower the risk to N" exactly when some orders of the
    same cards have less risk than the chosen ones, and no orders have less than N. Nothing else
    prints that line.

## Other rules
- Spaces count toward a line's length, even at its end. They widen a sign that has no layout, and can
  make a line too long for a layout.
- A column in a refusal or a report counts a line's characters from 1, after NFC, however wide they are.
- An empty line is a blank message, or a blank row if the file has separators. A sample of nothing but
  empty lines is accepted only with a layout, which gives the sign its width.
- A final `---` adds no message, so it's how to write a single message of several rows.
- A card holds one Unicode character, after NFC. Capitals and small letters are different cards.
  Control characters, characters with no width, spaces other than U+0020, and private or unassigned
  characters are refused by their code. A skin tone or each half of a flag gets a card of its own.
- Every card is drawn as wide as the widest of any kind, even one that no message uses.
- The default drum has A-Z and 0-9 even if no message uses them, which leaves room for 219 other
  characters.
- With `--drum` or `--kind`, a message that needs another character there is refused.
- A kind may have only the blank, as `--kind=d=` gives it, and then its drums never turn.
- If NFC would merge two cards of a printed order, all its cards are printed with a divider between them.
- A sign has at most 2^32 drums.
- `--careful` first searches with no limit on time. Only if that ends in orders that break rule 2 does
  it search again, within the originals' time.
- These are bad usage, and are refused before the file is read: an empty or malformed layout, `--drum`
  with `--layout`, `--kind` without it, and a `--kind` that's malformed, has bad cards, is given twice
  for one kind, or names a kind that the layout lacks.
- Motors start and stop at no cost. Drums start in reading order, but one that can't wait without
  delaying the message takes the power of one that can.
- The controller never gives up on a drum, so a slip rate near 1 makes a long run, and 1 is refused.
- The same input and options always give the same output. `plan` ignores the simulation's options.
- `play` and `sound` pause for 1.2 s between messages, which isn't counted in any time.
- `play` needs a terminal that the sign fits. `sound` refuses to write to a terminal, or more than a
  WAV file's 4 GiB.
