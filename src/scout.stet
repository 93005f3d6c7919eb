// Searches a range for a route to all of its books. The search knows every gust in advance, so a
// route shows that a range can be finished, and not that it's easy.
import ./crossing { Crossing, Move, walking_moves }
import ./expedition { minutes_for }
import ./line { Tension }
import ./range { Range, SpireId, distance, neighbors, trailhead }
import ./rigging { Anchor, Gap, Rig }
import ./route { Leg }

// Goes to each book in turn by the fewest crossings. It doesn't watch the clock. On each line it
// follows `breadth` ways across at a time, so a larger one is slower and finds quicker routes.
pub fn find_route(range: Range, breadth: Size) -> List<Leg>? {
  var legs = List<Leg>(), at = trailhead
  for book in range.books {
    while at != book {
      to = neighbors(at).min_by(spire => (distance(spire, book), range.gap(at, spire).width))
        else panic("every spire has a neighbor")
      (near, far) = (range.spires[at].anchors, range.spires[to].anchors)
      attempt = try cross_gap(range.gap(at, to), near, far, breadth)
      legs.push(Leg { to, rig: attempt.rig, moves: attempt.moves })
      at = to
    }
  }

  legs
}

// Part or all of a way across. Its minutes include the rigging.
data Attempt { rig: Rig, crossing: Crossing, moves: List<Move>, minutes: Int }

// A crossing that takes this long leaves enough of the day for seven more like it.
const fair_minutes = expedition.day_length / 8

// Takes the first rig that gets her across in fair time, or else the quickest.
fn cross_gap(gap: Gap, near_anchors: [Anchor], far_anchors: [Anchor], breadth: Size) -> Attempt? {
  var slow = List<Attempt>()
  for tension in [Tension.firm, :tight, :slack] {
    for near in near_anchors {
      for far in far_anchors {
        attempt = cross_line(Rig { near, far, tension }, gap, breadth) else continue
        if attempt.minutes <= fair_minutes { return attempt }
        slow.push(attempt)
      }
    }
  }

  slow.min_by(attempt => attempt.minutes)
}

// The search gives up on a line after this many turns.
const turn_limit = 60

// Tries each move after each of the most promising attempts so far, until one of them arrives.
// It never tightens, since a range's wind depends on what it finds, and kept days on that wind.
fn cross_line(rig: Rig, gap: Gap, breadth: Size) -> Attempt? {
  start = Attempt { rig, crossing: rig.string_across(gap), moves: [], minutes: rig.minutes() }
  var attempts: List<Attempt> = [start]
  for _ in 0..turn_limit {
    var longer = List<Attempt>()
    for attempt in attempts {
      for move in walking_moves {
        if not attempt.crossing.allows(move) { continue }
        var next = copy attempt
        outcome = next.crossing.play(move)
        next.moves.push(move)
        next.minutes += minutes_for(move, outcome)
        if outcome is :arrived { return next }
        longer.push(next)
      }
    }

    longer.sort_by_int(attempt => -attempt.promise())
    longer.truncate(breadth)
    attempts = longer
  }

  none
}

// It's good to be far along, early, on a calm line.
fn Attempt.promise(self) -> Int {
  unrest = @crossing.line.cells.sum(cell => cell.onward.pow(2) + cell.homeward.pow(2))
  16 * (@crossing.at - @minutes) - unrest
}
