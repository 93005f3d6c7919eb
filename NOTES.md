# Notes

## Open questions about the spec
- **Does a fast ripple throw her as it passes, or only where it ends the turn?** Only where it ends
  the turn. That keeps every turn a sum that the player can check.
- **Do ripples fade?** The spec says that they flip, return and add exactly, so they don't. Only a
  crouch, a fall, or a step or gust that cancels it takes one off the line.
- **Which way does she lean?** The line moves only up and down, so she leans along it: forward into
  a crest, and back out of a dip.
- **Does a range have to be winnable at the first try?** No. Some way of playing it finds every book,
  but that may take knowing its gusts, which are the same each time that it's played.
- **Must there be a way across without a fall?** No. Gusts can pile up past what any stance holds,
  and some rigs in a gale throw her however she plays. The route that shows that a range can be
  finished may include falls. The alternative is to calm any range that has no route without one.
- **How long is a game?** One day in one range. The spec asks for no saving, so nothing is saved.

## Rules that must always hold
1. **Ripples keep time.** Each moves the tension's whole number of cells a turn, and comes back from
   an anchor flipped and as large as it went.
2. **Ripples add exactly.** Where they meet, the line's height is their sum, and they pass through
   each other unchanged.
3. **A step sends a ripple each way,** and a step that holds cancels an arriving ripple of +1.
4. **I never fall by luck.** A fall depends only on the line's height under her and her stance, and
   the screen shows me that height before I move.
5. **No gust comes unseen.** Each is in sight for four turns, and lands when and where it was shown.
6. **A fall costs daylight and nothing else.** She keeps her place and her books, and can always
   climb back.
7. **Every range can be finished.** All of its books can be reached before dark.

## Other rules
- The day runs from 08:00 to 19:00. Anything can be begun while there's light, and a step onto a
  summit in the last minute still finds its book. The game ends at dusk or with the fifth book.
- A fall stills the line, and the gusts in sight blow past. If she fell on a step, she hangs from the
  cell that she stepped to. The step off the last cell onto rock is always safe.
- Canceling goes by the ripples, not by their sum. A step where +1 passes -1 cancels the crest, and a
  step where +2 passes -1 cancels nothing.
- A line that she has walked stays up, and a pulley crosses it either way in 10 minutes. Turning back
  also takes 10 minutes, and takes the line down.
- She sees the spires next to any summit that she has stood on, and their books. The map also marks
  the earliest book on the range's trail that she lacks. The trail is at most eight crossings long.
- Gaps get wider and windier away from the start. Only a gale has gusts of double strength (⇈ ⇊).
- If the game can't find a way to finish a range in its wind, every gap in that range has still air.
- The books tell one story, in the order that they're found.
- After a key, she and the line take 0.2 seconds to catch up. The gusts and numbers change at once.
- On a terminal under 80 by 24, the game asks for room and no key plays a turn.
- `q` quits at once, without asking.
