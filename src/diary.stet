// A day as the list of things that she did. A range and its gusts never change, so doing them again
// brings the day back as it stood, with the same gusts to come.
import ./crossing { Move, Turn }
import ./expedition { Expedition }
import ./range { Range, SpireId }
import ./rigging { Rig }

// Each way to spend daylight.
pub type Act = rig(to: SpireId, rig: Rig) | move(Move) | ride_pulley(to: SpireId) | retreat

pub fn is_allowed(day: Expedition, act: Act) -> Bool {
  match act {
    :rig(to, rig) => day.can_set_out(to)
      and not day.has_line(day.spire, to)
      and day.range.spires[day.spire].anchors.has(rig.near)
      and day.range.spires[to].anchors.has(rig.far)
    :move(move) => day.allows(move)
    :ride_pulley(to) => day.can_set_out(to) and day.has_line(day.spire, to)
    :retreat => not day.is_over() and day.walk is not none
  }
}

// Returns the turn, if the act was a move.
pub fn perform(edit day: Expedition, act: Act) -> Turn? {
  require is_allowed(day, act)

  match act {
    :rig(to, rig) => day.rig(to, rig)
    :move(move) => return day.play(move)
    :ride_pulley(to) => day.ride_pulley(to)
    :retreat => day.retreat()
  }

  none
}

// The day that this act would leave, if the rules allow it.
pub fn after(day: Expedition, act: Act) -> Expedition? {
  if not is_allowed(day, act) { return none }
  var later = copy day
  _ = perform(edit later, act)
  later
}

// The day that these acts lead to from the morning.
pub spec fn day_after(range: Range, acts: [Act]) -> Expedition? {
  last = acts.last() else return Expedition.new(range)
  after(try day_after(range, acts[..acts.size - 1]), last)
}

pub data Replay { day: Expedition, last_turn: Turn? }

// Does these acts from the morning on. Returns none if the rules don't allow one of them.
pub fn replay(range: Range, acts: [Act]) -> Replay? {
  claim identical(result?.day, day_after(range, acts))
  claim if result is some(replayed) { identical(replayed.day.range, range) }

  var day = Expedition.new(range), last_turn: Turn? = none
  for done, act in acts {
    invariant identical(day_after(range, acts[..done]), some(day)) and identical(day.range, range)

    if not is_allowed(day, act) { return none }
    last_turn = perform(edit day, act)
  }

  Replay { day, last_turn }
}
