import ./expedition { day_with }

// Plays one act in a range, after which its day stands at this score.
pub fn play(edit logbook: Logbook, seed: u32, books: Size, daylight: Int, falls: Int = 0) -> Bool {
  logbook.record(seed, :move(:wait), day_with(books, daylight, falls))
}

// A day in each of this many ranges. Every other day is over.
pub fn with_days(count: Int) -> Logbook {
  var logbook = Logbook.new()
  for seed in 0..count { _ = play(edit logbook, u32(seed), 2, seed % 2 * 100, 3) }
  logbook
}

fn Logbook.seeds_in_order(self) -> List<u32> {
  List.filled_by(@rows.size, place => @range_at(place))
}

test "a day's acts are kept until it ends, and then it's counted" {
  var logbook = Logbook.new()
  expect not logbook.record(7, :move(:step), day_with(0, 600, 0))
  expect not logbook.record(7, :retreat, day_with(1, 590, 2))
  so_far = Score { books: 1, daylight: 590, falls: 2 }
  expect logbook.row(7) == Row { unfinished: Unfinished { acts: [:move(:step), :retreat], so_far } }

  (books, daylight) = each((1, 0), (5, 100))
  expect play(edit logbook, 7, books, daylight, 3)
  expect logbook.row(7) == Row { days: 1, best: Score { books, daylight, falls: 3 } }
}

test "the best has most books, then most daylight, then fewest falls, and a tie keeps the earlier" {
  (worse, better) = each(
    ((3, 0, 0), (4, 0, 9)),
    ((4, 0, 0), (5, 0, 9)),
    ((5, 100, 0), (5, 101, 9)),
    ((5, 100, 2), (5, 100, 1)),
  )
  var logbook = Logbook.new()
  became_best = [worse, worse, better, better, worse].map(
    ((books, daylight, falls)) => play(edit logbook, 1, books, daylight, falls)
  )
  expect became_best == [true, false, true, false, false]
  best = Score { books: better.0, daylight: better.1, falls: better.2 }
  expect logbook.row(1) == Row { days: 5, best }
}

test "a day that's given up counts once, is never a best, and keeps its books readable" {
  var logbook = Logbook.new()
  _ = play(edit logbook, 1, 0, 0)
  _ = play(edit logbook, 1, 4, 300)
  for seed in [1, 1, 2] { logbook.give_up(u32(seed)) }
  expect logbook.row(1) == Row { days: 2, best: Score { books: 0, daylight: 0, falls: 0 } }
  expect logbook.seeds_in_order() == [1]

  _ = play(edit logbook, 1, 1, 500)
  expect logbook.most_books == 4
}

test "ranges are listed last played first, and giving up isn't playing" {
  var logbook = Logbook.new()
  expect logbook.last_unfinished() is none
  for seed in [1, 2, 3, 4, 2] { _ = play(edit logbook, u32(seed), 0, 600) }
  expect logbook.seeds_in_order() == [2, 4, 3, 1] and logbook.last_unfinished() == 2

  logbook.give_up(4)
  _ = play(edit logbook, 2, 0, 0)
  expect logbook.seeds_in_order() == [2, 4, 3, 1] and logbook.last_unfinished() == 3
}

test "the next range skips those that have rows, and wraps" {
  var logbook = Logbook.new()
  for seed in [4294967295, 0, 2, 3] { _ = play(edit logbook, u32(seed), 0, each(0, 600)) }
  expect logbook.next_unplayed(4294967294) == 1 and logbook.next_unplayed(1) == 4
  expect logbook.next_unplayed(4) == 5
}
