# Notes

## Open questions
- **Does "never slower" mean each message, or the whole sample?** It's taken to mean the whole
  sample: shown once, in order, from a blank sign, under the motor limit, with no missed flaps. One
  message may get slower so that the others gain more, and an unlucky run with slips may be slower.
- **Should a slip that no sensor has seen hold a message back?** It can't: a flap that's missed after
  a drum last passed home is invisible to the controller. The message is declared complete, and the
  report names each wrong card. The drum is put right when it next turns past home.
- **Does each drum get an order of its own?** No. All drums share one, so that they're
  interchangeable and each takes only a few bytes.

## Rules that must always hold
1. My drums have every character that I need, exactly once.
2. The order that I'm given is never slower on my sample than the one I started with.
3. No more motors run at once than my power supply allows.
4. A message isn't declared complete while a slip that was detected is still uncorrected.
5. A drum only turns forward, one card at a time.
6. When no flap is missed, the sign shows exactly my message, in exactly the time that was planned.
