import ./crossing
import ./helpers/players { Player }
import ./range { neighbors }

fn Expedition.set_out(edit self, to: SpireId, tension: Tension) {
  near = @range.spires[@spire].anchors[0]
  @rig(to, Rig { near, far: @range.spires[to].anchors[0], tension })
}

// Steps without a thought, and climbs back after each fall.
fn Expedition.blunder_across(edit self) {
  while @walk is not none and not @is_over() {
    _ = @play(if @allows(:step) { :step } else { :wait })
  }
}

fn at_first_book(seed: Int) -> Expedition {
  var day = Expedition.new(Range.new(seed))
  day.set_out(day.range.books[0], :firm)
  day.blunder_across()
  day
}

// A day that begins on this line, whether or not a range has its like.
pub fn day_on(take crossing: Crossing) -> Expedition {
  Expedition { ..Expedition.new(Range.new(1)), walk: Walk { to: 5, crossing } }
}

// A day in range 1 that stands at this score, whether or not any play could reach it.
pub fn day_with(books: Size, daylight: Int, falls: Int) -> Expedition {
  day = Expedition.new(Range.new(1))
  Expedition { ..day, books_found: day.range.books[..books], daylight, falls }
}

test "rigging, turns, falls and a retreat each cost their daylight" {
  var day = Expedition.new(Range.new(1))
  day.set_out(5, :slack)
  anchor_minutes = day.range.spires[4].anchors[0].minutes + day.range.spires[5].anchors[0].minutes
  rigged = day.daylight
  expect rigged == day_length - anchor_minutes - 2
  expect day.play(:step).outcome == :held(0) and day.daylight == rigged - 1
  expect day.play(:step).outcome == :fell(-1) and day.daylight == rigged - 46 and day.falls == 1

  day.retreat()
  expect day.daylight == rigged - 56 and day.spire == trailhead and not day.has_line(4, 5)
}

test "tightening takes 20 minutes, or 45 in all if she falls" {
  var day = Expedition.new(Range.new(1))
  day.set_out(5, :slack)
  rigged = day.daylight
  expect day.play(:tighten).outcome == :held(0) and day.daylight == rigged - 20

  edit walk = day.walk else panic("she's still on the line")
  walk.crossing = crossing.thrown_by_tightening()
  expect day.play(:tighten).outcome == :fell(2) and day.daylight == rigged - 65 and day.falls == 1
}

test "a book is found on its summit, and leads to the next" (seed: u32) {
  day = at_first_book(Int(seed))
  books = day.range.books
  expect day.spire == books[0] and day.books_found == [books[0]]
  expect day.lead() == some(books[1]) and day.knows_of_book(books[1])
  expect not day.knows_of_book(books[0])
}

test "at dawn she sees only the neighbors, and only their books" (seed: u32) {
  day = Expedition.new(Range.new(Int(seed)))
  for spire in 0..12 {
    is_near = spire == trailhead or neighbors(trailhead).has(spire)
    expect day.has_seen(spire) == is_near
    expect day.knows_of_book(spire) == (is_near and day.range.books.has(spire))
  }
}

test "a walked line stays up, and the pulley runs both ways along it" {
  var day = at_first_book(1)
  (summit, daylight) = (day.spire, day.daylight)
  day.ride_pulley(trailhead)
  day.ride_pulley(summit)
  expect day.spire == summit and day.daylight == daylight - 20 and day.books_found.size == 1
}

test "at dusk the day is over, and nothing more can be done" {
  var day = at_first_book(1)
  summit = day.spire
  while not day.is_over() {
    day.ride_pulley(if day.spire == summit { trailhead } else { summit })
  }

  expect day.daylight == 0 and day.books_found.size == 1
  expect not neighbors(day.spire).any(spire => day.can_set_out(spire))
}

test "a step onto the summit in the last light still finds its book" {
  var day = Expedition.new(Range.new(1))
  day.set_out(day.range.books[0], :firm)
  while day.walk is some(walk) and walk.crossing.at + 1 < walk.crossing.line.cells.size
      or not day.allows(:step) {
    _ = day.play(if day.allows(:step) { :step } else { :wait })
  }

  day.daylight = 1
  expect day.play(:step).outcome is :arrived and day.is_over() and day.books_found.size == 1
}

fn wins(player: Player, ranges: Int) -> Int {
  List.filled_by(ranges, seed => player.play_day(seed)).count(day => day.has_every_book())
}

test "a player who knows the best rigs finishes the first 40 ranges" {
  set_time_limit(120s)
  expect wins(:veteran, 40) == 40
}

test "planning usually wins a new range, and holding the step key seldom does" {
  set_time_limit(120s)
  expect wins(:careful, 100) >= 90
  expect wins(:reckless, 100) <= 25
}
