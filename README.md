# Waves in the Highline

A turn-based game for the terminal. A highliner has one day to find a range's five old summit books.
She crosses between spires on slack webbing, one step a turn, while the ripples from her earlier
steps bounce back to meet her.

    stet build
    tmp/main             # a range picked at random
    tmp/main --seed 1    # range 1, with the same spires and gusts each time

It needs a UTF-8 terminal of at least 80 by 24, and looks best in full color.

## How to play
1. **On the map,** pick a neighboring spire with the arrow keys and press Enter. A ◆ is a book.
2. **Choose two anchors and a tension.** Anchors set the line's length, and so when ripples return.
   Slack, firm and tight lines carry ripples 1, 2 and 4 cells a turn. A tighter line takes longer to
   rig, and catches less of each gust.
3. **Cross.** Each turn the ripples move, a gust may land, and she meets the line's height under
   her: + is a crest and - a dip. If her move doesn't hold that height, she falls onto her leash.

| Key | Move | Holds | And |
|-|-|-|-|
| → | step | 0 to +1 | sends a dip each way, which cancels an arriving crest |
| ↑ or Space | wait | -1 to +1 | gets her up from a crouch or the leash |
| ↓ | crouch | -2 to +2 | soaks up the ripples under her, but she can't step next |
| b | lean back | -3 to -2 | |
| f | lean forward | +2 to +3 | |

A turn costs a minute of daylight, and a fall 45. The rows under the line give its height for the
next four turns, gusts included, but not the ripples of steps that she has yet to take. The cells
that she could reach are shaded. `x` turns back, `?` shows the instructions and `q` quits.

## What's proved
- In a turn, every ripple moves its tension's number of cells, flips at an anchor, and passes through
  others unchanged. The height that she meets is the sum of those ripples and the gust that was next.
- She falls exactly when that height is outside what her move holds. Any height from -3 to +3 has a
  stance that holds it, and she can take that stance unless she's on the leash.
- A step that holds adds one dip each way, and a crouch that holds clears her cell. Neither changes
  another cell.
- While she stays on the line, the gusts in sight come one turn nearer each turn, unchanged, and a
  new one can only appear four turns away.
- A fall costs 45 minutes, or the rest of the day. She loses no book and no ground, and the climb
  back never fails.
- Walking onto a summit finds its book, and no book counts twice.

## What's only tested
- That the screen shows the gusts and heights that the rules use, and that the forecast's later rows
  come true.
- That a range can be finished. A test player who knows the best rigs finishes 40 ranges in the
  tests, and finished all of the first 2,000 in one longer run. One who always steps won 16% of those.
- The making of ranges, the map, rigging, the keys and the terminal.

Overflow, indexes and whether a move is allowed are checked as the game runs.
