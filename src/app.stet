// The state of the interface, and what the player can do to it. It knows nothing about drawing.
import ./crossing { Move, Turn }
import ./expedition { Expedition }
import ./range { Direction, Range, SpireId }
import ./rigging { Rig }

pub type Screen = map | line

pub type App {
  pub readonly seed: Int,
  pub readonly day: Expedition,
  // The neighbor that's picked on the map.
  pub readonly heading: SpireId? = none,
  pub readonly last_turn: Turn? = none,
}

pub fn App.new(seed: Int) -> App { App { seed, day: Expedition.new(Range.new(seed)) } }

pub fn App.screen(self) -> Screen {
  if @day.walk is none { :map } else { :line }
}

pub fn App.face(edit self, direction: Direction) {
  if range.neighbor(@day.spire, direction) is some(spire) { @heading = spire }
}

pub fn App.set_out(edit self) {
  to = @heading else return
  if not @day.can_set_out(to) { return }
  (@heading, @last_turn) = (none, none)
  if @day.has_line(@day.spire, to) { return @day.ride_pulley(to) }

  spires = @day.range.spires
  rig = Rig { near: spires[@day.spire].anchors[0], far: spires[to].anchors[0], tension: :firm }
  @day.rig(to, rig)
}

pub fn App.play(edit self, move: Move) {
  if @day.allows(move) { @last_turn = @day.play(move) }
}

pub fn App.retreat(edit self) {
  if not @day.is_over() { @day.retreat() }
}
