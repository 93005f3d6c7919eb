// One day in a range: where she is, what she has found, and the daylight that's left.
import ./crossing { Crossing, Move, Outcome, Turn }
import ./line { Tension }
import ./range { Range, SpireId, book_count, distance, neighbors, trailhead }
import ./rigging { Rig, tension_minutes }

// All of these are in minutes, and sunrise is counted from midnight.
pub const sunrise = 8 * 60
pub const day_length = 11 * 60
const turn_minutes = 1
pub const tighten_minutes = 20
pub const fall_minutes = 45
pub const pulley_minutes = 10

// Rigging a line right is always cheaper than rigging it a notch slacker and tightening it.
claim every tension: Tension {
  tension_minutes(tension.tighter()) < tension_minutes(tension) + tighten_minutes
}

// The line that she's on, and the spire at its far end.
pub data Walk { to: SpireId, crossing: Crossing }

pub type Expedition {
  pub readonly range: Range,
  // During a walk, this is the spire that she set out from.
  pub readonly spire: SpireId,
  pub readonly walk: Walk?,
  pub readonly daylight: Int,
  pub readonly visited: List<SpireId>,
  pub readonly books_found: List<SpireId>,
  // The lines that she has walked and left up, each from its start to its end.
  pub readonly lines: List<(SpireId, SpireId)>,
  pub readonly falls: Int,
  pub readonly ripples_canceled: Int,
}
  claim 0 <= @daylight <= day_length
  // Each book that she holds is one of the range's, and counts once.
  claim every book in @books_found {
    @range.books.has(book) and @books_found.count(each => each == book) == 1
  }
  // She's only ever on a summit that she has walked to, and holds its book if it has one.
  claim @visited.has(@spire)
    and every (from, to) in @lines { @visited.has(from) and @visited.has(to) }
  claim every book in @books_found { @visited.has(book) }
  claim every summit in @visited {
    summit == trailhead or @books_found.has(summit) == @range.books.has(summit)
  }

pub fn Expedition.new(take range: Range) -> Expedition {
  claim identical(result.range, old range) and result.spire == trailhead and result.walk is none
  claim result.daylight == 11 * 60 and result.books_found.is_empty() and result.lines.is_empty()

  Expedition {
    range,
    spire: trailhead,
    walk: none,
    daylight: day_length,
    visited: [trailhead],
    books_found: [],
    lines: [],
    falls: 0,
    ripples_canceled: 0,
  }
}

pub fn Expedition.has_every_book(self) -> Bool {
  claim result == every book in @range.books { @books_found.has(book) }

  proof pigeonhole(@books_found, book => book, @range.books)

  @books_found.size == book_count
}

pub fn Expedition.is_over(self) -> Bool {
  // The day is never cut short, and doesn't go on once it's won or dark.
  claim result == (@daylight == 0 or every book in @range.books { @books_found.has(book) })

  @daylight == 0 or @has_every_book()
}

// From a summit she can see its neighbors.
pub fn Expedition.has_seen(self, spire: SpireId) -> Bool {
  @visited.any(summit => distance(summit, spire) <= 1)
}

// The earliest book on the trail that she lacks. Each book that she reads says where it is.
pub fn Expedition.lead(self) -> SpireId? {
  @range.books.first_where(book => not @books_found.has(book))
}

// Whether she knows that a book is waiting there, from its cairn or from another book.
pub fn Expedition.knows_of_book(self, spire: SpireId) -> Bool {
  is_waiting = @range.books.has(spire) and not @books_found.has(spire)
  is_waiting and (@has_seen(spire) or @lead() == some(spire))
}

pub fn Expedition.has_line(self, a: SpireId, b: SpireId) -> Bool {
  @lines.has((a, b)) or @lines.has((b, a))
}

pub fn Expedition.can_set_out(self, to: SpireId) -> Bool {
  // She's never stranded on a summit while there's light, and never leaves one in the dark.
  claim if @walk is none and neighbors(@spire).has(to) { result == not @is_over() }

  not @is_over() and @walk is none and distance(@spire, to) == 1
}

pub fn Expedition.rig(edit self, to: SpireId, rig: Rig) {
  require @can_set_out(to) and not @has_line(@spire, to)
  require @range.spires[@spire].anchors.has(rig.near) and @range.spires[to].anchors.has(rig.far)

  // It takes its minutes and puts her on the line that was chosen, and changes nothing else.
  claim @daylight == max(0, old @daylight - rig.minutes())
  claim @walk is some(walk)
    and walk.to == to
    and identical(walk.crossing, rig.string_across(@range.gap(@spire, to)))
  claim identical(self, Expedition { ..old self, daylight: @daylight, walk: @walk })

  @daylight = after_spending(@daylight, rig.minutes())
  @walk = Walk { to, crossing: rig.string_across(@range.gap(@spire, to)) }
}

// Rolls along a line that she has already walked.
pub fn Expedition.ride_pulley(edit self, to: SpireId) {
  require @can_set_out(to) and @has_line(@spire, to)

  claim identical(self, Expedition { ..old self, daylight: max(0, old @daylight - 10), spire: to })

  @daylight = after_spending(@daylight, pulley_minutes)
  @spire = to
}

// Gives up on a line, rolls back along it and takes it down.
pub fn Expedition.retreat(edit self) {
  require not @is_over() and @walk is not none

  claim identical(self, Expedition { ..old self, daylight: max(0, old @daylight - 10), walk: none })

  @daylight = after_spending(@daylight, pulley_minutes)
  @walk = none
}

pub fn Expedition.allows(self, move: Move) -> Bool {
  // Only the end of the day can keep her from a move that her pose allows, such as the climb back.
  claim if @walk is some(walk) and @daylight > 0 and @books_found.size < 5 {
    result == walk.crossing.allows(move)
  }

  claim if @walk is none or @daylight == 0 { not result }

  not @is_over() and @walk is some(walk) and walk.crossing.allows(move)
}

pub fn Expedition.play(edit self, move: Move) -> Turn {
  require @allows(move)

  claim old @walk is some(before) and result.outcome == before.crossing.outcome(move)

  spec cost = if result.outcome is :fell(_) { 45 } else if move is :tighten { 20 } else { 1 }
  claim @daylight == max(0, old @daylight - cost)

  // The line, the sky and her place and pose are just as the crossing's own turn leaves them.
  claim if result.outcome is not :arrived {
    old @walk is some(before)
      and @walk is some(after)
      and after.to == before.to
      and identical(after.crossing, before.crossing.after(move))
  }

  // Until she arrives, nothing else changes but the daylight and the tallies.
  claim if result.outcome is not :arrived {
    identical(self, Expedition {
      ..old self,
      walk: @walk,
      daylight: @daylight,
      falls: @falls,
      ripples_canceled: @ripples_canceled,
    })
  }

  claim identical(@range, old @range)

  // The tallies count each fall and each canceling step once, and nothing else.
  claim old @walk is some(before) and result.has_canceled == before.crossing.cancels(move)
  claim @ripples_canceled - old @ripples_canceled == if result.has_canceled { 1 } else { 0 }
  claim @falls - old @falls == if result.outcome is :fell(_) { 1 } else { 0 }

  // **A fall costs only daylight.** She's still on the same line, and no farther back.
  claim if result.outcome is :fell(_) {
    @books_found == old @books_found
      and @lines == old @lines
      and @spire == old @spire
      and old @walk is some(before)
      and @walk is some(after)
      and after.to == before.to
      and after.crossing.at >= before.crossing.at
  }

  // No book is ever lost, and a summit's book is hers as soon as she gets there.
  claim every book in old @books_found { @books_found.has(book) }
  claim if result.outcome is :arrived {
    old @walk is some(before)
      and @spire == before.to
      and @books_found.has(@spire) == @range.books.has(@spire)
  }

  // The line stays up behind her, and no book is found but that summit's.
  claim if result.outcome is :arrived {
    @walk is none and @lines == old @lines + [(old @spire, @spire)]
  }

  claim every book in @books_found { book == @spire or (old @books_found).has(book) }

  edit walk = @walk else panic("a move is only allowed on a line")
  has_canceled = walk.crossing.cancels(move)
  outcome = walk.crossing.play(move)
  to = walk.to

  @daylight = after_spending(@daylight, minutes_for(move, outcome))
  if has_canceled { @ripples_canceled += 1 }
  if outcome is :fell(_) { @falls += 1 }
  if outcome is :arrived { @arrive(to) }
  Turn { move, outcome, has_canceled }
}

// What a turn costs.
pub table minutes_for(move: Move, outcome: Outcome) -> Int {
  _        | :fell(_) => fall_minutes
  :tighten | _        => tighten_minutes
  _        | _        => turn_minutes
}

fn Expedition.arrive(edit self, summit: SpireId) {
  @lines.push((@spire, summit))
  @walk = none
  @spire = summit
  @visited.push_unique(summit)
  if @range.books.has(summit) { @books_found.push_unique(summit) }
}

// Anything can be begun while there's light, and the clock stops at dusk.
fn after_spending(daylight: Int, minutes: Int) -> Int { max(daylight - minutes, 0) }
