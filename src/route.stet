// A whole day's play written down, and the check that it finds every book before dark.
import ./crossing { Move }
import ./diary { Act }
import ./expedition { Expedition }
import ./range { Range, SpireId }
import ./rigging { Rig }

// The way to the next spire. If a line to it is already up, she takes the pulley instead.
pub data Leg { to: SpireId, rig: Rig, moves: List<Move> }

pub fn finishes(range: Range, route: [Leg]) -> Bool {
  var day = Expedition.new(range)
  for leg in route { follow(edit day, leg) }
  day.has_every_book()
}

// Plays a leg by the rules that a kept day is replayed by, and stops at the first act that they
// don't allow. That needn't spoil the route, since the day may have been won on the way.
fn follow(edit day: Expedition, leg: Leg) {
  for act in leg.acts(day) {
    if not diary.is_allowed(day, act) { return }
    _ = diary.perform(edit day, act)
  }
}

// What she does for this leg, from where the day stands.
fn Leg.acts(self, day: Expedition) -> List<Act> {
  if day.has_line(day.spire, @to) { return [:ride_pulley(@to)] }
  [Act.rig(@to, @rig)] + @moves.map(move => Act.move(move))
}
