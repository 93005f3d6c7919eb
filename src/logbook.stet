// What outlasts a game: each range's count of days, its best day and its unfinished day.
import bytes { Bytes }
import ./diary { Act }
import ./expedition { Expedition, day_length }
import ./range { book_count }

pub type Books = Size where it <= book_count
type Daylight = Size where it <= day_length

pub data Score { books: Books, daylight: Daylight, falls: Int }

pub fn Score.of(day: Expedition) -> Score {
  claim result.books == day.books_found.size
  claim result.daylight == day.daylight and result.falls == day.falls

  Score { books: day.books_found.size, daylight: day.daylight, falls: day.falls }
}

// Most books, then most daylight left, then fewest falls.
spec fn is_as_good(a: Score, b: Score) -> Bool {
  a.books > b.books
    or (a.books == b.books and a.daylight > b.daylight)
    or (a.books == b.books and a.daylight == b.daylight and a.falls <= b.falls)
}

fn Score.beats(self, other: Score) -> Bool {
  claim result == not is_as_good(other, self)

  if @books != other.books { return @books > other.books }
  if @daylight != other.daylight { return @daylight > other.daylight }
  @falls < other.falls
}

// `so_far` is what the acts come to, so that listing a day doesn't take making its range.
pub data Unfinished { acts: List<Act>, so_far: Score }

pub data Row { days: Size = 0, best: Score? = none, unfinished: Unfinished? = none }

pub type Logbook {
  // By each range's number, with the one that was played last at the end.
  pub readonly rows: Map<u32, Row>,
  // The most that she has held in any one day, finished or not.
  pub readonly most_books: Books,
}
  claim every method { keeps_records(old self, self) }

// **A range's best never gets worse,** and no row, counted day or part of the story is lost.
pub spec fn keeps_records(earlier: Logbook, later: Logbook) -> Bool {
  later.most_books >= earlier.most_books and every seed, before in earlier.rows {
    later.rows.get(seed) is some(row) and row.days >= before.days and keeps_best(before, row)
  }
}

spec fn keeps_best(before: Row, after: Row) -> Bool {
  if before.best is some(was) { after.best is some(best) and is_as_good(best, was) }
}

pub Logbook is Bytes { is_saved = true }

pub fn Logbook.new() -> Logbook { Logbook { rows: Map(), most_books: 0 } }

// A range in which no day has begun has a blank row.
pub fn Logbook.row(self, seed: u32) -> Row { @rows.get(seed) else Row {} }

// What she has done so far in the range's unfinished day.
pub fn Row.acts(self) -> List<Act> {
  if @unfinished is some(day) { day.acts } else { [] }
}

// Adds an act, which left the range's day as `day`. Returns whether that ended it as a new best.
pub fn Logbook.record(edit self, seed: u32, act: Act, day: Expedition) -> Bool {
  spec before = (old self).row(seed)

  // **Playing one range never changes another's day or record.**
  claim every other: u32 { other == seed or @rows.get(other) == (old @rows).get(other) }

  // **A day is counted once,** as it ends, and is then no longer there to take up or give up.
  claim @row(seed).days == before.days + if day.is_over() { 1 } else { 0 }
  claim (@row(seed).unfinished is none) == day.is_over()
  claim if @row(seed).unfinished is some(kept) {
    kept.acts == before.acts() + [act] and kept.so_far == Score.of(day)
  }

  // Only a day that has ended can be the best, and a tie keeps the earlier.
  claim result
    == (day.is_over() and not (before.best is some(best) and is_as_good(best, Score.of(day))))
  claim @row(seed).best == if result { some(Score.of(day)) } else { before.best }

  claim @most_books == max(old @most_books, day.books_found.size)

  var row = @row(seed)
  score = Score.of(day)
  is_new_best = day.is_over() and (if row.best is some(best) { score.beats(best) } else { true })
  if is_new_best { row.best = score }
  if day.is_over() {
    row.days += 1
    row.unfinished = none
  } else {
    row.unfinished = Unfinished { acts: row.acts() + [act], so_far: score }
  }

  @rows.retain((other, _) => other != seed)
  @rows[seed] = row
  @most_books = max(@most_books, score.books)
  is_new_best
}

// Counts the range's unfinished day, if it has one, and drops it.
pub fn Logbook.give_up(edit self, seed: u32) {
  spec before = (old self).row(seed)
  claim @row(seed)
    == if before.unfinished is none {
      before
    } else {
      Row { days: before.days + 1, best: before.best }
    }

  claim every other: u32 { other == seed or @rows.get(other) == (old @rows).get(other) }
  claim @rows.keys() == (old @rows).keys() and @most_books == old @most_books

  edit row = @rows.get(seed) else return
  if row.unfinished is none { return }
  row.days += 1
  row.unfinished = none
}

// The range that's listed at this place, where 0 is the one that was played last.
pub fn Logbook.range_at(self, place: Size) -> u32 {
  require place < @rows.size

  @rows.key_at(@rows.size - 1 - place)
}

// The range of the unfinished day that was played last.
pub fn Logbook.last_unfinished(self) -> u32? {
  for place in 0..@rows.size {
    seed = @range_at(place)
    if @rows[seed].unfinished is not none { return seed }
  }

  none
}

// The next number that has no row. Numbers wrap, so that each one can be given to `--seed`.
pub fn Logbook.next_unplayed(self, after: u32) -> u32 {
  var seed = after +% 1
  while @rows.has(seed) { seed = seed +% 1 }
  seed
}
