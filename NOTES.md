# Notes

## Open questions about the spec
None.

## Rules that must always hold
1. **Ripples keep time.** Each moves the tension's whole number of cells a turn, and comes back from
   an anchor flipped and as large as it went.
2. **Ripples add exactly.** Where they meet, the line's height is their sum, and they pass through
   each other unchanged.
3. **A step sends a ripple each way,** and a step that holds cancels an arriving ripple of +1.
4. **I never fall by luck.** A fall depends only on the line's height under her and her stance, and
   the screen shows me that height before I move.
5. **No gust comes unseen.** Each is in sight for four turns, and lands when and where it was shown.
6. **A fall costs daylight and nothing else.** She keeps her place and her books, and can always
   climb back.
7. **Every range can be finished.** All of its books can be reached before dark.
8. **Stopping changes nothing.** However the game stops, even if it's killed, the day goes on exactly
   as if I'd never left, unless the screen said "Not saved". I can't undo a fall that way.
9. **Each day is counted once,** and a range's best never gets worse.
10. **Playing one range never changes another's day or record.**
11. **A day in which I never tighten plays exactly as it did** before she had a ratchet.
12. **An older logbook still opens,** with all of its records and unfinished days.
13. **The game never overwrites a file that I put in its logbook's place,** unless it's an exact copy
    of what the game last read or kept there, within the limits that README.md gives.
14. **When I quit, the logbook holds all that I played,** or the game says "Not saved".

## Other rules
- A ripple counts only where it ends a turn, so a fast one doesn't throw her as it passes.
- Ripples never fade. Only a crouch, a fall, or a step or gust that cancels it takes one off the line.
- She leans along the line: forward into a crest, and back out of a dip.
- A range needn't be winnable at the first try. It may take knowing its gusts, which never change.
- A fall can be unavoidable. Some rigs in a gale throw her however she plays, and the route that
  shows that a range can be finished may include falls.
- The day runs from 08:00 to 19:00. Anything can be begun while there's light, and a step onto a
  summit in the last minute still finds its book. The day ends at dusk or with the fifth book.
- A fall stills the line, and the gusts in sight blow past. If she fell on a step, she hangs from the
  cell that she stepped to. The step off the last cell onto rock is always safe.
- Canceling goes by the ripples, not by their sum. A step where +1 passes -1 cancels the crest, and a
  step where +2 passes -1 cancels nothing.
- Tightening sends no ripple. A fall in that turn costs 45 minutes in all, and the line stays
  tightened. A line that's rigged again has the rig's tension.
- Gusts that are in sight when she tightens keep their width. Any that's sighted in that turn or
  later has the new tension's.
- The forecast is for the line's present tension, so `t` shows the height that it would meet beside
  its key, as the other moves do.
- The search that shows that a range can be finished never tightens.
- A line that she has walked stays up, and a pulley crosses it either way in 10 minutes. Turning back
  also takes 10 minutes, and takes the line down.
- She sees the spires next to any summit that she has stood on, and their books. The map also marks
  the earliest book on the range's trail that she lacks. The trail is at most eight crossings long.
- Gaps get wider and windier away from the start. Only a gale has gusts of double strength (⇈ ⇊).
- If the game can't find a way to finish a range in its wind, every gap in that range has still air.
- The books tell one story, in the order that they're found.
- After a key, she and the line take 0.2 seconds to catch up. The gusts and numbers change at once.
- On a terminal under 80 by 24, the game asks for room and no key plays a turn.
- `q` quits at once, without asking. At the question about giving up, `q` and Ctrl-C still quit and
  Ctrl-Z still suspends, and none of them gives anything up.
- Each range can have one unfinished day, which begins when she first spends daylight. Every rig,
  move, pulley ride and turning back is kept before the screen shows its result. A picked spire, an
  unconfirmed rig and an open page aren't kept.
- A day is entered the moment that it ends, even with its last book still open. Opening that range
  again starts a fresh morning.
- Only spending daylight counts as playing, so opening a range or giving up a day moves no row.
- The logbook's page opens with its top row chosen, and ↑ and ↓ stop at the ends. `g` does nothing on
  a row with no unfinished day.
- `n` counts on from the range that's open, not from the chosen row, and 0 follows 4294967295.
- The story can be read up to the most books held in any one day, even one that was given up.
- A missing logbook is made when the game starts, with any folders above it. One that the game may
  not write counts as one that can't be opened.
- While the folder that a link leads into is missing, the logbook can't be opened, and a game that's
  running says "Not saved". A link's missing file is made if its folder is there.
- A logbook that's damaged, can't be opened or is in use is left untouched, and the game exits with 1.
  A file of no bytes is damaged.
- After keeping the logbook fails, the game tries again at each thing that would be kept, giving up a
  day included, and on quitting. A try that works keeps everything. If the one on quitting fails,
  the game says "Not saved" and why on standard error, and its exit code doesn't change.
- An exact copy in the logbook's place is left alone, with "Not saved", while another game is using it.
- A logbook that's removed, or replaced by an exact copy, in the middle of a save may say "Not saved"
  until the next try.
- Quitting looks at the logbook as a turn would, by `q`, Ctrl-C or any signal that the game can answer.
  If all is well, it writes nothing. If not, and it can't put that right, it says "Not saved".
- The logbook is whatever its path names now. If that was a link and the link is removed, a plain file
  is put back in its place, and the file that it led to stays as it was last kept.
- A kept day that the range's rules can't replay is damage. From the logbook's page it's refused,
  and can be given up.
