# Notes

## Rules that must always hold
1. Each drum has every character that I need at its position exactly once, and only ever shows its own
   kind's cards.
2. The orders that I'm given, together, are never slower on my sample than the ones I started with.
   That's the whole sample, shown once from a blank sign with no slips. One message may get slower.
   This holds with `--careful` too.
3. No more motors run at once than my power supply allows, whatever kinds of drum share it.
4. A message isn't declared complete while a slip that was detected is still uncorrected. A slip that
   no sensor has seen doesn't hold it back.
5. A drum only turns forward, one card at a time.
6. When no flap is missed, the sign shows exactly my message, in exactly the time that was planned.
7. A drum takes only a few bytes, with any mix of kinds.
8. With `--careful`, the chosen orders never have more risk than the originals. A card's place is 0
   for the blank, 1 for the next card, and so on. The risk is the sum of the places of the cards that
   my sample shows, over every drum of every message, even where a card stays up.
9. `run`, `play` and `sound` turn the very orders that `plan` prints for the same options, unless I
   give `--keep-order`.
10. The planner stops only when no swap of two cards within one kind helps. A swap that would break
    rule 2 doesn't help.
11. `plan --careful` ends with "slower orders can lower the risk to N" exactly when some orders of the
    same cards have less risk than the chosen ones, and no orders have less than N. Nothing else
    prints that line.

## Other rules
- Without `--layout`, the sign is as wide as the longest line, counting its spaces, and as tall as the
  tallest message. Every message is padded to the sign, and starts at the top left.
- With `--layout`, the sign is exactly as wide as the layout, and as tall as the layout or the tallest
  message, whichever is taller. A longer line is refused, even if it only runs over in spaces. A
  sample of nothing but empty lines is accepted, since the layout gives the sign its width.
- A column is a card's place in its line, from 1. It counts characters after NFC, however wide.
- An empty line is a blank message, or a blank row if the file has `---` lines. A final `---` adds no
  message, so it's how to write a single message of several rows.
- A card holds one Unicode character, after NFC. Capitals and small letters are different cards.
  Control characters, characters with no width, spaces other than U+0020, and private or unassigned
  characters are refused by their code. A skin tone or each half of a flag gets a card of its own.
- Every card is drawn as wide as the widest of any kind, even one that no message uses.
- Without `--drum` or `--layout`, the drum has A-Z and 0-9 even if no message uses them, which leaves
  room for 219 other characters.
- A kind with no `--kind` has the blank, and then just the characters that the sample shows on its
  drums, in rising order of their codes. A kind with only the blank never turns.
- With `--drum` or `--kind`, a message that needs another character there is refused. Cards that no
  message uses stay. `--kind=d=` gives kind d only the blank.
- A printed order can be pasted after `--drum=` or `--kind=d=`. If NFC would merge two of its cards,
  they're all printed with an invisible U+034F between them, which both options skip.
- A drum of any kind holds at most 256 cards, and a sign 2^32 drums, so that a drum fits in its few
  bytes.
- Orders are judged by the whole sign's time, and then by its flaps.
- With `--careful`, they're judged by the whole sign's risk, then its time, and then its flaps. Only
  if that ends in orders that are slower than the originals does the planner search again, passing
  over any swap that would break rule 2. Either way, the orders have no more risk than those that it
  chooses without `--careful`.
- The line about slower orders goes by risk alone. Many orders can share the least risk, and the planner
  doesn't time them all, so now and then one of them is no slower after all.
- These are bad usage, and are refused before the file is read: an empty or malformed layout, `--drum`
  with `--layout`, `--kind` without it, and a `--kind` that's malformed, has bad cards, is given twice
  for one kind, or names a kind that the layout lacks.
- Motors start and stop at no cost. Drums start in reading order, but one that can't wait without
  delaying the message takes the power of one that can.
- The controller never gives up on a drum, so a slip rate near 1 makes a long run, and 1 is refused.
- The same input and options always give the same output. `plan` ignores the simulation's options.
- `play` and `sound` pause for 1.2 s between messages, which isn't counted in any time.
- `play` needs a terminal that the sign fits. `sound` refuses to write to a terminal, or more than a
  WAV file's 4 GiB.
