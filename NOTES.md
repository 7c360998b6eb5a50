# Notes

## Open questions
- **Does "never slower" mean each message, or the whole sample?** It's taken to mean the whole
  sample: shown once, in order, from a blank sign, under the motor limit, with no missed flaps. One
  message may get slower so that the others gain more, and an unlucky run with slips may be slower.
  In samples/cafe.txt, the first message goes from 0.90 s to 1.10 s, and the whole from 11.35 s to
  8.40 s. Protecting each message would rule out such an order.
- **Should a slip that no sensor has seen hold a message back?** It can't: a flap that's missed after
  a drum last passed home is invisible to the controller. The message is declared complete, and the
  report names each wrong card. The drum is put right when it next turns past home. At the default
  slip rate, about 2 of the 6 boards in samples/departures.txt settle with a wrong card.
- **Does each drum get an order of its own?** No. All drums share one, so that they're
  interchangeable and each takes only a few bytes.
- **Should the sign's size be given, or limited?** It's taken from the sample, and every message is
  padded to it. So one stray line of 20,000 characters among 20,000 short ones, a file of 60 KB,
  takes 400 MB and 8 s to plan, and both grow with the square of the file. An option for the size
  would refuse that line.
- **Should a no-break or an ideographic space be the blank card?** They're refused.
- **Should an emoji of several characters be one card?** A skin tone or each half of a flag gets a
  card of its own. A terminal may draw such neighbors as one, which can put a frame's edge out of line.

## Rules that must always hold
1. My drums have every character that I need, exactly once.
2. The order that I'm given is never slower on my sample than the one I started with.
3. No more motors run at once than my power supply allows.
4. A message isn't declared complete while a slip that was detected is still uncorrected.
5. A drum only turns forward, one card at a time.
6. When no flap is missed, the sign shows exactly my message, in exactly the time that was planned.

## Other rules
- The sign is as wide as the longest line, counting its spaces, and as tall as the tallest message.
  Messages start at the top left.
- An empty line is a blank message, or a blank row if the file has `---` lines. A final `---` adds no
  message, so it's how to write a single message of several rows.
- A card holds one Unicode character, after NFC. Capitals and small letters are different cards.
  Control characters, characters with no width, spaces other than U+0020, and private or unassigned
  characters are refused by their code.
- Without `--drum`, the drum has A-Z and 0-9 even if no message uses them, which leaves room for 219
  other characters.
- With `--drum`, a message that needs another character is refused. Cards that no message uses stay.
- A printed order can be pasted after `--drum=`. If NFC would merge two of its cards, they're all
  printed with an invisible U+034F between them, which `--drum` skips.
- A drum holds at most 256 cards and a sign 2^32 drums, so that a drum fits in its few bytes.
- Of two orders that take the same time, the planner prefers the one that drops fewer flaps.
- Motors start and stop at no cost. Drums start in reading order, but one that can't wait without
  delaying the message takes the power of one that can.
- The controller never gives up on a drum, so a slip rate near 1 makes a long run, and 1 is refused.
- The same input and options always give the same output. `plan` ignores the simulation's options.
- `play` and `sound` pause for 1.2 s between messages, which isn't counted in any time.
- `play` needs a terminal that the sign fits. `sound` refuses to write to a terminal, or more than a
  WAV file's 4 GiB.
