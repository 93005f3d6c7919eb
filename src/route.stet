// A whole day's play written down, and the check that it finds every book before dark.
import ./crossing { Move }
import ./expedition { Expedition }
import ./range { Range, SpireId }
import ./rigging { Rig }

// The way to the next spire. If a line to it is already up, she takes the pulley instead.
pub data Leg { to: SpireId, rig: Rig, moves: List<Move> }

pub fn finishes(range: Range, route: [Leg]) -> Bool {
  var day = Expedition.new(range)
  for leg in route { follow(edit day, leg) }
  day.has_every_book()
}

// Plays a leg by the game's own rules, and stops at the first thing that they don't allow.
fn follow(edit day: Expedition, leg: Leg) {
  if not day.can_set_out(leg.to) { return }
  if day.has_line(day.spire, leg.to) {
    day.ride_pulley(leg.to)
    return
  }

  (near, far) = (day.range.spires[day.spire], day.range.spires[leg.to])
  if not near.anchors.has(leg.rig.near) or not far.anchors.has(leg.rig.far) { return }
  day.rig(leg.to, leg.rig)
  for move in leg.moves {
    if not day.allows(move) { return }
    _ = day.play(move)
  }
}
