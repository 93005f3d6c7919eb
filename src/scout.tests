import crc
import ./course
import ./route

test "the scout finds a route that finishes a range" (seed: u32) {
  set_time_limit(120s)
  range = Range.new(Int(seed))
  expect [2, 16].any(
    breadth => find_route(range, breadth) is some(legs) and route.finishes(range, legs)
  )
}

test "the scout never tightens a line, so no range depends on the ratchet" {
  legs = find_route(Range.new(each(0..20)), 2) else panic("these ranges are easy")
  expect not legs.any(leg => leg.moves.has(:tighten))
}

fn describe(leg: Leg) -> Text {
  rig = "{leg.rig.near.name} {leg.rig.far.name} {leg.rig.tension.name}"
  "{leg.to} {rig} {leg.moves.map(move => move.name).join(" ")}\n"
}

// A range keeps its wind only if the scout finds a route, and a kept day is replayed in that wind.
// So if this fails, some older logbooks may no longer open. Range 9690 needs the second search.
test "the scout finds just the routes that earlier releases found" {
  set_time_limit(120s)
  seeds = List.filled_by(50, seed => u32(seed)) + [9690]
  legs = seeds.flat_map(seed => course.Course.new(seed).route)
  expect crc.crc32(0, legs.map(leg => describe(leg)).join("")) == 829118332
}

// Every choice of anchors that a spire can have.
fn anchor_sets() -> List<List<Anchor>> {
  sets = List.filled_by(16, bits => Anchor.all.filter(anchor => (bits >> Int(anchor)) % 2 == 1))
  sets.filter(anchors => anchors.size >= 2)
}

// This tries every case, since nothing in still air depends on a seed.
test "in still air, the scout crosses any gap in an eighth of the day" {
  set_time_limit(120s)
  gap = Gap { width: each(8..=16), wind: :still, gust_seed: 0 }
  for near in anchor_sets() {
    for far in anchor_sets() {
      attempt = cross_gap(gap, near, far, course.breadths[0]) else panic("no way across")
      expect 8 * attempt.minutes <= expedition.day_length
    }
  }
}
