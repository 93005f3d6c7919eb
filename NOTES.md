# Notes

## Open questions about the spec
- **Does a fast ripple throw her as it passes, or only where it ends the turn?** Only where it ends
  the turn. That keeps every turn a sum that the player can check.
- **Do ripples fade?** The spec says that they flip, return and add exactly, so they don't. Only a
  well-timed step, a crouch or a fall takes one off the line.
- **Which way does she lean?** The line moves only up and down, so she leans along it: forward into
  a crest, and back out of a dip.
- **How long is a game?** One day in one range. The spec asks for no saving, so nothing is saved.

## Rules that must always hold
1. **Ripples keep time.** Each moves the tension's whole number of cells a turn, and comes back from
   an anchor flipped and as large as it went.
2. **Ripples add exactly.** Where they meet, the line's height is their sum, and they pass through
   each other unchanged.
3. **A step sends a ripple each way,** and a well-timed step cancels the one that arrives.
4. **I never fall by luck.** A fall depends only on the line's height under her and her stance, and
   the screen shows me that height before I move.
5. **No gust comes unseen.** Each is in sight for four turns, and lands when and where it was shown.
6. **A fall costs daylight and nothing else.** She keeps her place and her books, and can always
   climb back.
7. **Every range can be finished.** All of its books can be reached before dark.
