# Notes

## Open questions about the spec
None.

## Rules that must always hold
1. **Ripples keep time.** Each moves the tension's whole number of cells a turn, and comes back from
   an anchor flipped and as large as it went.
2. **Ripples add exactly.** Where they meet, the line's height is their sum, and they pass through
   each other unchanged.
3. **A step sends a ripple each way,** and a step that holds cancels an arriving ripple of +1.
4. **I never fall by luck.** A fall depends only on the line's height under her and her stance, and
   the screen shows me that height before I move.
5. **No gust comes unseen.** Each is in sight for four turns, and lands when and where it was shown.
6. **A fall costs daylight and nothing else.** She keeps her place and her books, and can always
   climb back.
7. **Every range can be finished.** All of its books can be reached before dark.
8. **Stopping changes nothing, unless the game says "Not saved".** Whether I quit or it's killed, the
   logbook holds all that I played, and the day goes on exactly as if I'd never left. I can't undo a
   fall that way.
9. **Each day is counted once,** and a range's best never gets worse.
10. **Playing one range never changes another's day or record.**
11. **An older logbook still opens,** with all of its records, and each unfinished day is the same
    day, in the same range and with the same gusts to come.
12. **The game never overwrites a file that I put in its logbook's place,** unless it's an exact copy
    of what the game last read or kept there, within the limits that README.md gives.

## Other rules
These are the ones that neither SPEC.md nor README.md gives.

**On the line**
- A ripple counts only where it ends a turn, so a fast one doesn't throw her as it passes.
- Ripples never fade. Only a crouch, a fall, or a step or gust that cancels it takes one off the line.
- Canceling goes by the ripples, not by their sum. A step where +1 passes -1 cancels the crest, and a
  step where +2 passes -1 cancels nothing.
- If she falls on a step, she hangs from the cell that she stepped to. The step off the last cell onto
  rock is always safe.
- A gust that's sighted in the very turn that she tightens already has the new tension's width.

**In a range**
- Anything can be begun while there's light, and a step onto a summit in the last minute still finds
  its book.
- Finishing a range may take knowing its gusts, and may take falls. Some rigs in a gale throw her
  however she plays.
- Gaps get wider and windier away from the start. Only a gale has gusts of double strength (⇈ ⇊).
- She sees the spires next to any summit that she has stood on, and their books. The map also marks
  the earliest book on the range's trail that she lacks.
- The books tell one story, in the order that they're found. It can be read again even if the day that
  found them was given up.

**The screen and the keys**
- While the picture of her and the line catches up with a key, the gusts and numbers change at once.
- On a terminal under 80 by 24, the game asks for room and no key plays a turn.
- `q` quits at once, without asking. At the question about giving up, `q` and Ctrl-C still quit and
  Ctrl-Z still suspends, and none of them gives anything up.
- The logbook's page opens with its top row chosen, and ↑ and ↓ stop at the ends. `g` does nothing on
  a row with no unfinished day.
- `n` counts on from the range that's open, not from the chosen row, and 0 follows 4294967295.

**What's kept**
- Only spending daylight counts as playing: a rig, a move, a pulley ride or turning back. It begins a
  day and moves its row to the top, which opening a range or giving up a day doesn't. A picked spire,
  an unconfirmed rig and an open page aren't kept.
- A day is entered the moment that it ends, even with its last book still open. Opening that range
  again starts a fresh morning.
- A kept day that the range's rules can't replay is damage. From the logbook's page it's refused, and
  can be given up.

**The logbook's file**
- A missing logbook is made when the game starts, with any folders above it. So is a link's missing
  file, if its folder is there. While that folder is missing, the logbook can't be opened or saved.
- A logbook that the game may not write can't be opened, and a file of no bytes is damaged.
- The game tries to save at each turn or other thing that's kept, giving up a day included, and on
  quitting by `q`, Ctrl-C or any signal that it can answer. A try that works keeps everything. On
  quitting it writes nothing if all is well, and if that try fails, it says "Not saved" and why on
  standard error, with the same exit code.
- A removal or an exact copy can bring "Not saved" too: until the next try if it comes in the middle of
  a save, and for as long as another game is using the copy.
- The logbook is whatever its path names now. If that was a link and the link is removed, a plain file
  is put back in its place, and the file that it led to stays as it was last kept.
