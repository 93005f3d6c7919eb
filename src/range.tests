test "the grid doesn't wrap at its edges" {
  expect neighbors(0) == [1, 4] and neighbors(3) == [7, 2] and neighbors(11) == [7, 10]
  expect neighbors(5) == [1, 6, 9, 4]
}

test "five books lie on five spires, within eight crossings in all" (seed: u32) {
  books = Range.new(Int(seed)).books
  expect Set.of(books).size == 5 and not books.has(trailhead)
  expect distance(trailhead, books[0]) == 1

  var crossings = 0, at = trailhead
  for book in books {
    crossings += distance(at, book)
    at = book
  }

  expect crossings <= 8
}

test "every spire has its own name, a choice of anchors and a gap to each neighbor" (seed: u32) {
  range = Range.new(Int(seed))
  expect Set.of(range.spires.map(spire => spire.name)).size == 12
  for id, spire in range.spires {
    expect Set.of(spire.anchors).size >= 2
    for other in neighbors(id) { expect range.gap(id, other) == range.gap(other, id) }
  }
}

test "a seed always makes the same range, and another seed another" {
  expect Range.new(7) == Range.new(7) and Range.new(7) != Range.new(8)
}
