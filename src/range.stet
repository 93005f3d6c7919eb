// A range of spires on a grid, with a gap between each pair of neighbors. A seed decides it all.
import random
import ./rigging { Anchor, Gap, GapWidth }
import ./wind { Wind }

pub const columns = 4
pub const rows = 3
pub const spire_count = columns * rows

// Spires are numbered row by row.
pub type SpireId = Size where it < spire_count

// The middle of the western edge.
pub const trailhead: SpireId = 4

pub table Direction | east_by: Int | south_by: Int {
  north             | 0            | -1
  east              | 1            | 0
  south             | 0            | 1
  west              | -1           | 0
}

pub fn neighbor(spire: SpireId, direction: Direction) -> SpireId? {
  claim if result is some(other) { distance(spire, other) == 1 }

  column = spire % columns + direction.east_by
  row = spire / columns + direction.south_by
  if 0 <= column < columns and 0 <= row < rows { row * columns + column } else { none }
}

pub fn neighbors(spire: SpireId) -> List<SpireId> {
  claim every other in result { distance(spire, other) == 1 }

  Direction.all.filter_map(direction => neighbor(spire, direction))
}

// The fewest crossings from one spire to another.
pub fn distance(a: SpireId, b: SpireId) -> Int {
  (a % columns - b % columns).abs() + (a / columns - b / columns).abs()
}

// The books lie this many crossings along a hidden trail, so no range needs more than the last.
const book_steps = [1, 3, 4, 6, 8]
pub const book_count = book_steps.size

const spire_names: List<Text> = [
  "Bishop", "Needle", "Old Tooth", "Candle", "Raven Horn", "Thimble", "Grey Nun", "Anvil",
  "Spindle", "Watchman", "Organ Pipe", "Heron", "Sundial", "Bell Tower", "Splinter", "Widow",
  "Steeple", "Kestrel", "Chimney", "Lost Glove",
]

pub data Spire { name: Text, anchors: List<Anchor> }

// `books` is in the order of the trail.
pub type Range {
  pub readonly spires: List<Spire>,
  pub readonly books: List<SpireId>,
  gaps: Map<(SpireId, SpireId), Gap>,
}
  // There are five books, each on a spire of its own, and none where she starts.
  claim @books.size == 5 and @books.all_distinct(book => book) and not @books.has(trailhead)
  // She can visit them all in eight crossings.
  claim distance(trailhead, @books[0])
      + distance(@books[0], @books[1])
      + distance(@books[1], @books[2])
      + distance(@books[2], @books[3])
      + distance(@books[3], @books[4])
    <= 8

pub fn Range.new(seed: Int) -> Range {
  var rng = random.new(seed), spires = List<Spire>(), gaps = Map<(SpireId, SpireId), Gap>()
  for name in rng.sample(spire_names, spire_count) {
    anchors = rng.sample(Anchor.all, rng.between(2, 3)).sorted_by(anchor => anchor.setback)
    spires.push(Spire { name, anchors })
  }

  for spire in 0..spire_count {
    for other in neighbors(spire).filter(other => other > spire) {
      remoteness = min(distance(trailhead, spire), distance(trailhead, other))
      gaps[(spire, other)] = random_gap(edit rng, remoteness)
    }
  }

  trail = random_trail(edit rng, book_steps[book_count - 1])
  Range { spires, gaps, books: book_steps.map(step => trail[step]) }
}

pub fn Range.gap(self, a: SpireId, b: SpireId) -> Gap {
  require distance(a, b) == 1

  @gaps.get((min(a, b), max(a, b))) else panic("all neighbors have a gap")
}

pub fn Range.in_still_air(self) -> Range {
  var calm = copy self
  for _, edit gap in calm.gaps { gap.wind = :still }
  calm
}

// Gaps get wider and windier away from the trailhead.
fn random_gap(edit rng: random.Rng, remoteness: Int) -> Gap {
  winds: [Wind; 3] = match remoteness {
    0 => [:still, :light, :light]
    1 => [:light, :fresh, :fresh]
    2 => [:light, :fresh, :gale]
    else => [:fresh, :gale, :gale]
  }

  width: GapWidth = 8 + 2 * remoteness + rng.below(3)
  Gap { width, wind: winds[rng.below(3)], gust_seed: rng.below(Int.max_value()) }
}

// A walk from the trailhead that visits no spire twice. It starts again at a dead end.
fn random_trail(edit rng: random.Rng, crossings: Int) -> List<SpireId> {
  claim result.size > crossings and is_trail(result)

  var trail: List<SpireId> = [trailhead]
  while trail.size <= crossings {
    invariant is_trail(trail)

    unvisited = neighbors(trail[trail.size - 1]).filter(spire => not trail.has(spire))
    if rng.choice(unvisited) is some(next) { trail.push(next) } else { trail.truncate(1) }
  }

  trail
}

spec fn is_trail(spires: [SpireId]) -> Bool {
  spires.size >= 1
    and spires[0] == trailhead
    and spires.all_distinct(spire => spire)
    and every at in 1..spires.size { distance(spires[at - 1], spires[at]) == 1 }
}
