type Small = Int where -3 <= it <= 3
type TestLength = Size where 4 <= it <= 30

fn Line.heights(self) -> List<Int> { @cells.map(cell => cell.height()) }

test "a push runs to both ends, flips and returns" {
  var line = Line.still(5, :slack)
  line.push(1, -1)
  for expected in [[-1, 0, -1, 0, 0], [1, 0, 0, -1, 0], [0, 1, 0, 0, -1], [0, 0, 1, 0, 1]] {
    line.travel()
    expect line.heights() == expected
  }

  // The two crests meet, add, and go on as they were.
  line.travel()
  expect line.heights() == [0, 0, 0, 2, 0]
  line.travel()
  expect line.heights() == [0, 0, 1, 0, 1]
}

test "slack, firm and tight lines carry a ripple 1, 2 and 4 cells a turn" {
  (tension, cell) = each((Tension.slack, 6), (Tension.firm, 7), (Tension.tight, 9))
  var line = Line.still(11, tension)
  line.push(5, 1)
  line.travel()
  expect line.cells[cell].onward == 1 and line.cells[10 - cell].homeward == 1
}

test "soaking up a cell leaves the others alone" {
  var line = Line.still(4, :slack)
  line.push(0, 1)
  line.push(1, 1)
  line.soak_up(1)
  expect line.heights() == [2, 0, 0, 0]
}

// A model that follows each ripple by itself, so that none can affect another.
data Ripple { at: Int, direction: Int, size: Int }

fn Ripple.creep(edit self, length: Int) {
  if 0 <= @at + @direction < length {
    @at += @direction
  } else {
    (@direction, @size) = (-@direction, -@size)
  }
}

test "the line is the sum of ripples that ignore each other" (
  length: TestLength,
  tension: Tension,
  pushes: List<(u8, Small)>,
) {
  var line = Line.still(length, tension), ripples = List<Ripple>()
  for (place, size) in pushes {
    at = Int(place) % length
    line.push(at, size)
    for direction in [-1, 1] { ripples.push(Ripple { at, direction, size }) }

    line.travel()
    for edit ripple in ripples {
      for _ in 0..tension.speed { ripple.creep(length) }
    }

    for cell, height in line.heights() {
      expect height == ripples.sum(ripple => if ripple.at == cell { ripple.size } else { 0 })
    }
  }
}
