import ./course
import ./route

test "the scout finds a route that finishes a range" (seed: u32) {
  set_time_limit(120s)
  range = Range.new(Int(seed))
  expect [2, 16].any(
    breadth => find_route(range, breadth) is some(legs) and route.finishes(range, legs)
  )
}

test "the scout never tightens a line, so no range depends on the ratchet" {
  legs = find_route(Range.new(each(0..20)), 2) else panic("these ranges are easy")
  expect not legs.any(leg => leg.moves.has(:tighten))
}

// Every choice of anchors that a spire can have.
fn anchor_sets() -> List<List<Anchor>> {
  sets = List.filled_by(16, bits => Anchor.all.filter(anchor => (bits >> Int(anchor)) % 2 == 1))
  sets.filter(anchors => anchors.size >= 2)
}

// This tries every case, since nothing in still air depends on a seed.
test "in still air, the scout crosses any gap in an eighth of the day" {
  set_time_limit(120s)
  gap = Gap { width: each(8..=16), wind: :still, gust_seed: 0 }
  for near in anchor_sets() {
    for far in anchor_sets() {
      attempt = cross_gap(gap, near, far, course.breadths[0]) else panic("no way across")
      expect 8 * attempt.minutes <= expedition.day_length
    }
  }
}
