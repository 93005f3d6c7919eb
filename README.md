# Waves in the Highline

This is a turn-based game for the terminal. A highliner, who walks on webbing that's stretched between
mountain spires, has one day to find a range's five old summit books. She crosses one step a turn,
while the ripples from her earlier steps bounce back to meet her.

## Building and running it
The game is written in Stet, and `stet build` builds it as `tmp/main`. It needs a UTF-8 terminal of
at least 80 columns by 24 rows, and looks best in full color.

| Command | What it does |
|-|-|
| `tmp/main` | It opens the unfinished day that you last played, or else a random range. |
| `tmp/main --seed 1` | It opens range 1. A range has the same spires and gusts each time. |
| `tmp/main --logbook PATH` | It keeps your days in that file, and not in the usual one. |
| `tmp/main --no-logbook` | It starts with an empty logbook, and reads and writes no file. |

To check a change, run `stet prove --thorough`, and then `stet test --thorough --scripts`.

## Your first summit book
Run these in the project's folder:

    stet build
    tmp/main --seed 1 --no-logbook

1. Press Enter to close the instructions. The map shows her on the spire called Widow, at 08:00.
2. Press → to pick Anvil, whose ◆ marks a book, and press Enter to plan a line to it. The plan warns
   that with no pause, "a ripple would throw her at step 7".
3. Press Enter to rig the line as it's planned. That takes until 08:44.
4. Press → six times to take six steps. Under "→ step", the screen now says "✗ +2 falls".
5. Press ↑ to wait a turn while that crest goes by.
6. Press → twice. She steps onto the rock at 08:53, and opens the "Summit book of Anvil".

Press Enter to close the book and go on, or `q` to quit.

## How to play
The day runs from 08:00 to 19:00, and you win if she finds all five books before dark.

1. **On the map,** pick a neighboring spire with the arrow keys and press Enter. A ◆ is a book. A line
   that she has walked stays up, and a pulley takes her along it either way in 10 minutes.
2. **Choose two anchors and a tension.** Anchors set the line's length, and so when ripples return.
   Slack, firm and tight lines carry ripples 1, 2 and 4 cells a turn. A tighter line takes longer to
   rig, and catches less of each gust.
3. **Cross.** Each turn the ripples move, a gust may land, and she meets the line's height under
   her: + is a crest and - a dip. If her move doesn't hold that height, she falls onto her leash.

| Key | Move | Heights that it holds | What it does |
|-|-|-|-|
| → | step | 0 to +1 | It sends a dip each way, which cancels an arriving ripple of +1. |
| ↑ or Space | wait | -1 to +1 | It gets her up from a crouch or the leash. |
| ↓ | crouch | -2 to +2 | It soaks up the ripples under her, but she can't step next. |
| b | lean back | -3 to -2 | She leans back along the line, out of a dip. |
| f | lean forward | +2 to +3 | She leans forward along the line, into a crest. |
| t | tighten | -1 to +1 | It makes a slack line firm or a firm one tight, and leaves her standing. |

A turn costs a minute of daylight, tightening costs 20 and a fall costs 45. The rows under the line
give its height for the next four turns, gusts included, but not the ripples of steps that she has
yet to take. The cells that she could reach are shaded.

She can tighten from any stance, but not from the leash, and there's no slackening. The ripples run
at the new speed in that very turn, so go by the height beside `t`, and not by the rows.

Press `x` to turn back from a line, `l` to open the logbook, `?` to see the instructions and `q` to
quit.

## The logbook
The game keeps each turn as it's played, so a day goes on where it stood however the game stopped.
For each range, the logbook has its unfinished day, its count of days and its best day. The best is
the one with most books, then most daylight left, then fewest falls. Press `l` to list the ranges,
with the one that you played last at the top.

| Key | What it does in the logbook |
|-|-|
| ↑ ↓, Enter | The arrows choose a range, and Enter opens it. |
| g, then y | This gives up the range's unfinished day, which counts as a day but is never a best. |
| n | This opens the next range that has no row. |
| 1 to 5 | This shows that part of the story again, if she has held that many books in one day. |
| Esc | This goes back. |

The logbook is the file `~/.local/share/highline/logbook`, unless `--logbook` names another. One game
can use it at a time. If it's in use, damaged or can't be opened, the game says which, leaves it as it
is and exits with 1. If it can't be written during play, every screen says "Not saved" until a later
try works. The [last section](#limits-of-the-logbooks-file) covers links, backups and rarer cases.

## What's proved
Stet's compiler proves these for every possible game. They're about the rules and the logbook, and
hold unless the game crashes or hangs. The screen, the keys and the disk are only tested, and so are
the numbers in the rules' tables, such as each speed.

**On the line**
- In a turn, every ripple moves its tension's number of cells, flips at an anchor, and passes through
  others unchanged. The gust that lands adds a ripple each way in every cell that it covers.
- The height that she meets is the sum of the ripples in her cell. She falls exactly when her move
  doesn't hold that height.
- Any height from -3 to +3 has a stance that holds it, and she can take that stance unless she's on
  the leash. Nothing holds a greater height, but that's only tested. There can be turns when every
  move falls.
- A step that holds adds one dip each way, and a crouch that holds clears her cell. Neither changes
  another cell.
- A step always cancels a lone crest of +1. It counts as canceling exactly when it holds and a crest
  that arrived is gone.
- She can tighten exactly when she's on a slack or firm line and not on the leash. That takes the
  line up one notch and keeps its length, even if she falls, and no other move changes its tension.
- Tightening meets the same height, and leaves the same ripples, as a wait would if the line had
  already been a notch tighter. She keeps her cell, and can step next unless she fell.
- A gust that lands has been in sight for four turns, unchanged, and has come one turn nearer in
  each. After a fall, and on a newly rigged line, the sky is empty and the line is still.
- Each row of the forecast is the one before it a turn later, with that turn's gust. If she waits or
  leans, and doesn't fall, the first row comes true and the others move up unchanged.

**In a day**
- Every turn follows the rules above, and costs a minute, or 20 if she tightens.
- A fall costs 45 minutes instead, or the rest of the day. She loses no book, line or ground. While
  there's light she can climb back, and the climb never fails.
- Rigging costs the rig's minutes, and puts her at the start of a line of its length and tension. A
  notch of tension is priced at less than the 20 minutes of tightening. Adding up a rig's minutes and
  cells is only tested.
- The pulley costs 10 minutes, and only moves her to the other spire. Turning back costs 10 minutes,
  and only returns her to the spire that she left, with that line taken down.
- Walking onto a summit finds its book and no other, and leaves the line up. No book is lost or
  counts twice, and the day is won exactly when she holds all five.
- The day ends at dusk or with the fifth book, and no sooner. Until then, she can set out from a
  summit for any of its neighbors.
- Each fall and each step that cancels is tallied once.
- Every range has its five books on five spires, within eight crossings in all. Which spires are
  neighbors, and how many crossings lie between two, is only tested.

**In the logbook**
- An unfinished day that's opened again by the same release is exactly as she left it, down to the
  gusts to come.
- A logbook reads back just as it was written, and each change to it calls for a save. Making that
  save is only tested.
- A day adds one to its range's count as it ends or is given up, and is then no longer unfinished.
  Nothing else changes a count.
- A day becomes the best exactly when it ends and beats the best so far, or there is none. A range's
  best never gets worse, and a day that's given up leaves it alone.
- Playing one range never changes another's day or record. Giving up changes only the chosen range's.
- The logbook remembers the most books that she has held in one day, and that number never drops.

## What's checked as the game runs
- **The range can be finished.** As the game makes a range, a search finds a route, and the
  game replays it by its own rules to see that it finds every book before dark. It's proved that no
  range is played without passing that check. If the search finds no route, the range is played in
  still air, and if even that had none, the game would stop with an error.
- **The logbook isn't damaged.** Its checksum is checked at the start. An unfinished day is
  replayed by the rules when its range is opened, and is refused unless it comes to what its row says.
- The game also checks for overflow and bad indexes, that neighbors have a gap, and that each move,
  rig and pulley ride is allowed.

## What's only tested
- The search always finds a route in still air. A test tries every width of gap with every choice of
  anchors, and each takes at most an eighth of the day. In one longer run, none of the first 900,000
  ranges needed still air.
- The screen tells the truth. Tests type into the real view, and compare the gusts, ripples, forecast
  and moves in every frame of a walk with the rules. The picture of her and the line trails a key by
  0.2 seconds, and is checked once it's at rest.
- Each change is on the disk before the screen shows it, or else the screen says "Not saved". Tests
  run the real `main` through kills, power cuts and a full or failing disk.
- A second game is kept out, even in the middle of a save, and a logbook that's refused is left
  untouched.
- A file that's put in the logbook's place is left alone, a removed logbook is put back, and on
  quitting it holds all that was played or the game says "Not saved". Tests copy, move and remove it
  between turns and before each step of a save, and they reach it by each kind of link.
- Logbooks from earlier releases still open with the same days. That needs each range to keep its
  wind, so tests check that the search never tightens, and that a sample of its routes is unchanged.
- A gust that's sighted after tightening has the new tension's width.
- Test players check the balance, since the search knows every gust in advance and so doesn't show
  that a range is easy. One who plans four turns ahead wins at least 90 of the first 100 ranges, and
  all of the first 40 if she knows the best rigs. One who always steps wins at most 25 of the 100.
- Tests alone cover the logbook's page, the order of its rows, which range opens at the start or with
  `n`, which parts of the story show, and what the ending says of the best day.
- They alone cover the numbers in the rules' tables: the speeds, the widths of gusts, the heights that
  each move holds, and what a rig adds in cells and minutes.
- The same goes for the replay that checks a route, the rest of the making of ranges and that it ends,
  the map, the rehearsal of a rig, the keys and the terminal.

## Limits of the logbook's file
Few players will meet any of these.

**Paths and links**
- The logbook can be a link, under your home folder or by `--logbook`. The game follows it, but never
  makes the folder that a link leads into.
- A logbook that's swapped for a link during play says "Not saved".
- A hard link parts from the logbook at the first save.
- A writable logbook in a read-only folder opens, and then says "Not saved".
- A `--logbook` path that ends in a slash can't be saved to. If nothing has that name, the game makes
  an empty logbook there, and then says "Not saved". After that it can't be opened by that path.

**Older releases**
- A release from before she could tighten a line takes a logbook for damaged while one of its
  unfinished days has a tightening in it.

**Removing or restoring it during play**

A logbook that's removed is put back, with its folders, at the next turn or on quitting. If you copy
or move any other file into its place, the game says "Not saved" and leaves that alone, unless it's an
exact copy. A file that arrives in the middle of a save is swapped out for an instant, and then
swapped back. That has three limits:
- On a disk or a system that can't swap two names, such as NFS or Windows, a save takes a last look
  and then renames, and a file that arrives between the two is lost. If the disk has no hard links
  either, that goes for making a missing logbook too.
- If the game is killed, the power or the disk fails, or yet another file arrives in the instant that
  yours is swapped out, a file of yours can be left beside the logbook, under a hidden name that ends
  in `.saving~`. Move it before you play on, since a later save removes it.
- A program that opens the logbook before a save, and first changes it after that save, writes to a
  file that's gone. `cp` empties the file as it opens it, which leaves only an instant for that.
