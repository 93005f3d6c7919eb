# Reviews

## 2027-01-09, of 72023fa
I found no bug in the rules, the screens or the records, and two in how the logbook's file is handled.
"Rig east" is → Enter Enter, with the instructions closed.

### Bugs, worst first
1. **A logbook that's copied into place during play is overwritten, with no warning.**
   - Input: run `tmp/main --seed 7 --logbook backup`, rig east, press `b` and ↑ by turns until night
     falls, and quit. Run `tmp/main --seed 1 --logbook log` and rig east. In another shell, run
     `cp backup log`. Step, quit, and open `log` again.
   - Right answer: "Not saved", and `log` still has range 7's day and best. NOTES.md says "If another
     file has taken its place, the game says "Not saved" and leaves that alone", except for a copy of
     the game's own logbook. It does so after `mv backup log`, and `cp` is the usual way to restore one.
   - What it did: it said nothing and exited with 0. `log` lists only range 1, so the restored records
     are lost unless `backup` was kept.
2. **A link into a missing folder is said to be in use by another game.** That's a logbook on a drive
   that isn't plugged in, for one.
   - Input: with no game running and no folder `gone`, run `ln -s gone/logbook link` and
     `tmp/main --logbook link`.
   - Right answer: that it can't be opened, since README.md promises that "the game says which". Or
     else a new logbook, since NOTES.md says that a missing one is made "with any folders above it".
   - What it did: "highline: the logbook is in use by another game: link", and exit 1, every time.

### For the owner to decide
- **Should a save put back the logbook's folder too?** A removed file is put back. But if its folder is
  removed or renamed during play, every later try fails, and the game says "Not saved". After a
  removal, quitting then loses every record, though the game still held them all.
- **Should the logbook under the home folder be allowed to be a link?** If
  `~/.local/share/highline/logbook` is a link to a file in another folder, such as a synced one, the
  game won't start. It says "access is denied", after two long lines about editing package.stet. The
  same kind of link works with `--logbook`, and so does making the folder `highline` a link.
- **Is it fine that a hard link parts from the logbook at the first save?** After `ln a b` and a fall
  in `a`, a second game opens `b` while the first still runs, at the turn before the fall.
- **Is "damaged" the right word for a newer logbook?** As README.md warns, the release before the
  ratchet says "the logbook is damaged" after rig east and `t`. A player might delete a good logbook.

### What I tried
- **Play:** 94 whole days, 47 of them won, through the built game on a terminal. At each of 13,400
  turns, 110 of them tightenings, I compared the ripples, forecast, gusts, moves and clock with a model
  of my own, and at each ending the day's record. After each of 145 kills the screen came back the same.
- **Keys:** 36,000 random keys, pasted text, keys with Ctrl or Alt, and terminals from 1 by 1 to 200
  by 60. Also tightening in a day's last minute, and seeds at both ends of their range.
- **The release before the ratchet:** 12 runs of the same 400 random keys, with no `t`, gave the same
  days and rows in both builds, and the new one opened the old one's logbooks.
- **The file:** cut at every length, changed in every byte, doubled, and changed under a good checksum.
  Also removed, moved or replaced during play, reached by links and odd paths, opened by four games at
  once, and grown to 1,500 ranges, where a turn still takes about 3 ms.
- **Stopping:** four signals, and 680 kills in a burst of keys. Once, my check of the clock after the
  restart failed. I hadn't kept that screen, and it didn't recur in the 620 kills that followed, so I
  don't count it. A kill can leave a hidden `.saving~` file beside the logbook.
- **Not tried:** a logbook that the player may not write, since I ran with the right to write any file.
