// What outlasts a game: each range's count of days, its best day and its unfinished day.
import bytes { Bytes }
import ./diary { Act }
import ./expedition { Expedition, day_length }
import ./range { book_count }

pub type Books = Size where it <= book_count
type Daylight = Size where it <= day_length

pub data Score { books: Books, daylight: Daylight, falls: Int }

pub fn Score.of(day: Expedition) -> Score {
  Score { books: day.books_found.size, daylight: day.daylight, falls: day.falls }
}

fn Score.beats(self, other: Score) -> Bool {
  if @books != other.books { return @books > other.books }
  if @daylight != other.daylight { return @daylight > other.daylight }
  @falls < other.falls
}

// `so_far` is what the acts come to, so that listing a day doesn't take making its range.
pub data Unfinished { acts: List<Act>, so_far: Score }

pub data Row { days: Size = 0, best: Score? = none, unfinished: Unfinished? = none }

pub type Logbook {
  // By each range's number, with the one that was played last at the end.
  pub readonly rows: Map<u32, Row>,
  // The most that she has held in any one day, finished or not.
  pub readonly most_books: Books,
}

pub Logbook is Bytes { is_saved = true }

pub fn Logbook.new() -> Logbook { Logbook { rows: Map(), most_books: 0 } }

// A range in which no day has begun has a blank row.
pub fn Logbook.row(self, seed: u32) -> Row { @rows.get(seed) else Row {} }

// What she has done so far in the range's unfinished day.
pub fn Row.acts(self) -> List<Act> {
  if @unfinished is some(day) { day.acts } else { [] }
}

// Adds an act, which left the range's day as `day`. Returns whether that ended it as a new best.
pub fn Logbook.record(edit self, seed: u32, act: Act, day: Expedition) -> Bool {
  var row = @row(seed)
  score = Score.of(day)
  is_new_best = day.is_over() and (if row.best is some(best) { score.beats(best) } else { true })
  if is_new_best { row.best = score }
  if day.is_over() {
    row.days += 1
    row.unfinished = none
  } else {
    row.unfinished = Unfinished { acts: row.acts() + [act], so_far: score }
  }

  @rows.retain((other, _) => other != seed)
  @rows[seed] = row
  @most_books = max(@most_books, score.books)
  is_new_best
}

// Counts the range's unfinished day, if it has one, and drops it.
pub fn Logbook.give_up(edit self, seed: u32) {
  edit row = @rows.get(seed) else return
  if row.unfinished is none { return }
  row.days += 1
  row.unfinished = none
}

// The range that's listed at this place, where 0 is the one that was played last.
pub fn Logbook.range_at(self, place: Size) -> u32 {
  require place < @rows.size

  @rows.key_at(@rows.size - 1 - place)
}

// The range of the unfinished day that was played last.
pub fn Logbook.last_unfinished(self) -> u32? {
  for place in 0..@rows.size {
    seed = @range_at(place)
    if @rows[seed].unfinished is not none { return seed }
  }

  none
}

// The next number that has no row. Numbers wrap, so that each one can be given to `--seed`.
pub fn Logbook.next_unplayed(self, after: u32) -> u32 {
  var seed = after +% 1
  while @rows.has(seed) { seed = seed +% 1 }
  seed
}
