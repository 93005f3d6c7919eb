import ./wind { Wind }

type TestLength = Size where 4 <= it <= 30

fn after(length: Length, tension: Tension, moves: [Move]) -> Crossing {
  var crossing = Crossing.new(length, tension, Sky.new(:still, 0))
  for move in moves { _ = crossing.play(move) }
  crossing
}

fn Crossing.ripple_count(self) -> Int {
  @line.cells.sum(cell => cell.onward.abs() + cell.homeward.abs())
}

// From the fourth cell, a ripple has four cells to run, to turn at the anchor and reach her.
pub fn thrown_by_tightening() -> Crossing {
  var crossing = after(9, :firm, [])
  crossing.line.push(3, -2)
  crossing
}

test "a step sends a dip toward each end" {
  crossing = after(9, :slack, [:step, :wait])
  expect crossing.at == 1 and crossing.ripple_count() == 2
  expect crossing.line.cells[0].homeward == -1 and crossing.line.cells[2].onward == -1
}

test "on a slack line, a second step lands in the first one's dip" {
  var crossing = after(9, :slack, [:step])
  expect crossing.play(:step) == :fell(-1)
  expect crossing.pose is :hanging and crossing.at == 2 and crossing.ripple_count() == 0
}

test "a well-timed step cancels the crest that comes back" {
  var crossing = after(9, :firm, [:step, :wait])
  expect crossing.next_line().cells[2] == Cell { onward: 1 }
  expect crossing.cancels(:step) and not crossing.cancels(:wait)
  expect crossing.play(:step) == :held(1)
  expect crossing.line.cells[2] == Cell { onward: 0, homeward: -1 }
}

test "two crests that meet are too much for a step" {
  // Both ripples of a step at cell 1 meet again at cell 2, the mirror of it.
  var crossing = after(4, :firm, [:step, :wait])
  expect not crossing.cancels(:step) and crossing.play(:step) == :fell(2)
}

test "a crouch soaks up a ripple, and she has to get up before she steps" {
  var crossing = after(9, :slack, [:step, :wait, :wait])
  expect crossing.play(:crouch) == :held(1) and crossing.ripple_count() == 1
  expect not crossing.allows(:step)
  _ = crossing.play(:wait)
  expect crossing.allows(:step)
}

test "a lean needs a ripple to lean against" {
  expect after(9, :firm, [each(Move.lean_back, Move.lean_forward)]).pose is :hanging
}

test "each stance holds its own heights" {
  (move, heights) = each(
    (Move.step, "0 1"),
    (Move.wait, "-1 0 1"),
    (Move.crouch, "-2 -1 0 1 2"),
    (Move.lean_back, "-3 -2"),
    (Move.lean_forward, "2 3"),
    (Move.tighten, "-1 0 1"),
  )
  held = List.filled_by(19, i => i - 9).filter(height => move.holds(height))
  expect held.map(height => "{height}").join(" ") == heights
}

test "from the leash, all that she can do is climb back" {
  var crossing = after(9, :slack, [:step, :step])
  expect Move.all.filter(move => crossing.allows(move)) == [Move.wait]
  expect crossing.play(:wait) == :held(0) and crossing.at == 2
}

test "the step off the last cell reaches the far spire" {
  var crossing = after(9, :firm, List.filled(8, Move.step))
  expect crossing.at == 8 and crossing.play(:step) is :arrived
}

test "a gust is in sight for four turns, and lands where it was shown" {
  var crossing = Crossing.new(40, :firm, Sky.new(:light, each(0..5)))
  while crossing.sky.in_sight[3] is none { _ = crossing.play(:wait) }
  gust = crossing.sky.in_sight[3] else panic("the loop waited for one")
  for _ in 0..3 {
    _ = crossing.play(:wait)
    expect crossing.ripple_count() == 0
  }

  for at, cell in crossing.next_line().cells {
    is_covered = gust.first_cell <= at < gust.first_cell + 3
    expect cell
      == if is_covered { Cell { onward: gust.lift, homeward: gust.lift } } else { Cell {} }
  }
}

test "a tighter line catches less of each gust" {
  (tension, width) = each((Tension.slack, 4), (Tension.firm, 3), (Tension.tight, 2))
  var crossing = Crossing.new(12, tension, Sky.new(:gale, 1))
  while crossing.sky.in_sight[3] is none { _ = crossing.play(:wait) }
  expect crossing.sky.in_sight[3]?.width == some(width)
}

test "the forecast comes true while she keeps still" (
  length: TestLength,
  tension: Tension,
  wind: Wind,
  seed: Int,
  moves: List<Move>,
) {
  var crossing = Crossing.new(length, tension, Sky.new(wind, seed))
  for move in moves {
    if crossing.allows(move) { _ = crossing.play(move) }

    var later = copy crossing
    for foreseen in crossing.forecast() {
      expect later.next_line() == foreseen
      safe = [Move.wait, Move.lean_back, Move.lean_forward].filter(
        stance => later.allows(stance) and later.outcome(stance) is :held(_)
      )
      _ = later.play(safe.first() else break)
    }
  }
}

test "she can tighten from any stance, a notch at a time, and then step at once" {
  var crossing = after(9, :slack, [])
  crossing.pose = :on_line(each(Move.all))
  for tension in [Tension.firm, :tight] {
    expect crossing.allows(:tighten) and crossing.play(:tighten) == :held(0)
    expect crossing.line == Line.still(9, tension) and crossing.at == 0 and crossing.allows(:step)
  }

  expect not crossing.allows(:tighten)
}

test "tightening meets the ripples at their new speed, and a fall leaves the line tightened" {
  var crossing = thrown_by_tightening()
  expect crossing.outcome(:wait) == :held(0) and crossing.play(:tighten) == :fell(2)
  expect crossing.pose is :hanging and crossing.line == Line.still(9, :tight)
}

test "gusts in sight keep their width as she tightens, and the next has the new one" {
  var crossing = Crossing.new(12, :firm, Sky.new(:gale, each(0..20)))
  for _ in 0..3 { _ = crossing.play(:wait) }
  later = crossing.after(:tighten)
  expect later.sky.in_sight[..3] == crossing.sky.in_sight[1..]
  if later.sky.in_sight[3] is some(gust) { expect gust.width == 2 }
}

test "a line that's tightened at once plays as one that was rigged a notch tighter" (
  length: TestLength,
  wind: Wind,
  seed: Int,
  moves: List<Move>,
) {
  (from, to) = each((Tension.slack, Tension.firm), (Tension.firm, Tension.tight))
  var tightened = Crossing.new(length, from, Sky.new(wind, seed)).after(:tighten)
  var rigged = Crossing.new(length, to, Sky.new(wind, seed)).after(:wait)
  for move in moves {
    expect tightened.allows(move) == rigged.allows(move)
    if not rigged.allows(move) { continue }
    expect tightened.play(move) == rigged.play(move)
    expect tightened.line == rigged.line and tightened.sky.in_sight == rigged.sky.in_sight
  }
}
