# Reviews

## 2027-01-09, of 72023fa
I found no bug in the rules, the screens or the records, and two in how the logbook's file is handled.
"Rig east" is → Enter Enter, with the instructions closed.

### Bugs, worst first
1. **A logbook that's copied into place during play is overwritten, with no warning.**
   - Input: run `tmp/main --seed 7 --logbook backup`, rig east, press `b` and ↑ by turns until night
     falls, and quit. Run `tmp/main --seed 1 --logbook log` and rig east. In another shell, run
     `cp backup log`. Step, quit, and open `log` again.
   - Right answer: "Not saved", and `log` still has range 7's day and best. NOTES.md says "If another
     file has taken its place, the game says "Not saved" and leaves that alone", except for a copy of
     the game's own logbook. It does so after `mv backup log`, and `cp` is the usual way to restore one.
   - What it did: it said nothing and exited with 0. `log` lists only range 1, so the restored records
     are lost unless `backup` was kept.
2. **A link into a missing folder is said to be in use by another game.** That's a logbook on a drive
   that isn't plugged in, for one.
   - Input: with no game running and no folder `gone`, run `ln -s gone/logbook link` and
     `tmp/main --logbook link`.
   - Right answer: that it can't be opened, since README.md promises that "the game says which". Or
     else a new logbook, since NOTES.md says that a missing one is made "with any folders above it".
   - What it did: "highline: the logbook is in use by another game: link", and exit 1, every time.

### For the owner to decide
- **Should a save put back the logbook's folder too?** A removed file is put back. But if its folder is
  removed or renamed during play, every later try fails, and the game says "Not saved". After a
  removal, quitting then loses every record, though the game still held them all.
- **Should the logbook under the home folder be allowed to be a link?** If
  `~/.local/share/highline/logbook` is a link to a file in another folder, such as a synced one, the
  game won't start. It says "access is denied", after two long lines about editing package.stet. The
  same kind of link works with `--logbook`, and so does making the folder `highline` a link.
- **Is it fine that a hard link parts from the logbook at the first save?** After `ln a b` and a fall
  in `a`, a second game opens `b` while the first still runs, at the turn before the fall.
- **Is "damaged" the right word for a newer logbook?** As README.md warns, the release before the
  ratchet says "the logbook is damaged" after rig east and `t`. A player might delete a good logbook.

### What I tried
- **Play:** 94 whole days, 47 of them won, through the built game on a terminal. At each of 13,400
  turns, 110 of them tightenings, I compared the ripples, forecast, gusts, moves and clock with a model
  of my own, and at each ending the day's record. After each of 145 kills the screen came back the same.
- **Keys:** 36,000 random keys, pasted text, keys with Ctrl or Alt, and terminals from 1 by 1 to 200
  by 60. Also tightening in a day's last minute, and seeds at both ends of their range.
- **The release before the ratchet:** 12 runs of the same 400 random keys, with no `t`, gave the same
  days and rows in both builds, and the new one opened the old one's logbooks.
- **The file:** cut at every length, changed in every byte, doubled, and changed under a good checksum.
  Also removed, moved or replaced during play, reached by links and odd paths, opened by four games at
  once, and grown to 1,500 ranges, where a turn still takes about 3 ms.
- **Stopping:** four signals, and 680 kills in a burst of keys. Once, my check of the clock after the
  restart failed. I hadn't kept that screen, and it didn't recur in the 620 kills that followed, so I
  don't count it. A kill can leave a hidden `.saving~` file beside the logbook.
- **Not tried:** a logbook that the player may not write, since I ran with the right to write any file.

## 2027-01-09, of 7b95129
A second review of the same code, which looks where the first didn't. The two bugs above are still
open. I found one more, a rare one in the logbook's file, and none in the rules, screens or records.

### Bug
1. **A logbook that's moved into place just as a turn is being kept is lost, with no warning.** The
   review above found `mv` to be safe, and it is between turns. A tool that syncs or restores files
   could do this at any moment.
   - Input: make `backup` as in bug 1 above. Run `tmp/main --seed 1 --logbook log` and rig east. In
     another shell, run `sleep 5; mv backup log`, and hold down Space in the game until that's done.
     Wait one more turn, quit, and open `log` again. It takes many tries, so use a script.
   - Right answer: "Not saved", and `log` has range 7's day and best. NOTES.md says "If another file
     has taken its place, the game says "Not saved" and leaves that alone".
   - What it did: in 9 of 200 tries at 30 keys a second, and 1 of 400 at 5 a second, it said nothing
     and exited with 0. `log` listed only range 1, and `backup` was gone, so its records were nowhere.
     Every other try gave the right answer.

### For the owner to decide
- **Should a logbook in a read-only folder be refused at the start?** NOTES.md says that one "that the
  game may not write counts as one that can't be opened", and a read-only file is refused. But a
  writable file in a read-only folder opens, and then every save fails, with "Not saved".
- **Should saving follow a link that's made during play?** After `mv log sync/log; ln -s sync/log log`,
  the game says "Not saved", and the turns from then on are lost on quitting, though the link leads to
  the game's own file. With `--logbook`, the same link works if it's there at the start.
- **Should quitting put back a logbook that was removed?** One more turn does. But `rm log` and then
  `q` says nothing and leaves no logbook, though the game still held every record.

### What I tried
All of it was through the built game, on a terminal.
- **The screens off the line:** 192 whole days in 64 ranges, 31 of them won. I checked 1,677 maps, 4,710
  rigs with their rehearsals, 738 books, and each day's ending and row against a model of my own.
  Another 20,000 ranges with numbers over 20 million opened, with no error or pause.
- **The kill that the first review couldn't explain:** it didn't recur in 2,040 kills in bursts of keys.
  The clock never came back behind the screen. In 1,417 it came back ahead, since keys that were typed
  ahead had been kept but not yet shown. So a check that the two are equal would fail on a good game.
- **A bad disk:** 474 runs with an error, a kill or SIGTERM at one of the system calls that open and
  save the logbook, and others with a slow or failing sync. No turn that showed was lost without "Not
  saved". After a failed save, four signals and closing the terminal each made the last try.
- **Rights and paths:** read-only and unreadable files and folders, modes kept through a save, long
  names, names that aren't UTF-8, chains of links, odd values of HOME, and a 3 GB file as the logbook.
- **The terminal:** no color, 16 and 256 colors, with no text lost in its background. Also other
  terminals' keys and replies, 1,000 by 300, redirected input and output, and Ctrl-Z in a shell with
  `bg`, `fg`, `kill` and a resize.
