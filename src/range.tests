test "the grid doesn't wrap at its edges" {
  expect neighbors(0) == [1, 4] and neighbors(3) == [7, 2] and neighbors(11) == [7, 10]
  expect neighbors(5) == [1, 6, 9, 4]
}

// The claim that the books lie within eight crossings relies on this.
test "a distance is the fewest crossings from one spire to another" {
  start = each(0..12)
  var reached: List<SpireId> = [start]
  for crossings in 0..=5 {
    for spire in 0..12 {
      expect (distance(start, spire) <= crossings) == reached.has(spire)
    }

    reached += reached.flat_map(spire => neighbors(spire))
  }
}

test "five books lie on five spires, within eight crossings in all" (seed: u32) {
  books = Range.new(Int(seed)).books
  expect Set.of(books).size == 5 and not books.has(trailhead)
  expect distance(trailhead, books[0]) == 1

  var crossings = 0, at = trailhead
  for book in books {
    crossings += distance(at, book)
    at = book
  }

  expect crossings <= 8
}

test "every spire has its own name, a choice of anchors and a gap to each neighbor" (seed: u32) {
  range = Range.new(Int(seed))
  expect Set.of(range.spires.map(spire => spire.name)).size == 12
  for id, spire in range.spires {
    expect Set.of(spire.anchors).size >= 2
    for other in neighbors(id) { expect range.gap(id, other) == range.gap(other, id) }
  }
}

test "a seed always makes the same range, and another seed another" {
  expect Range.new(7) == Range.new(7) and Range.new(7) != Range.new(8)
}

test "gaps are narrow and mild at the start, and wide and windy at the far edge" (seed: u32) {
  range = Range.new(Int(seed))
  (first, farthest) = (range.gap(trailhead, each(0, 5, 8)), range.gap(7, each(3, 11)))
  expect first.width <= 10 and first.wind is :still | :light
  expect farthest.width >= 14 and farthest.wind is :fresh | :gale
}
