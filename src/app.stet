// The state of the interface, and what the player can do to it. It knows nothing about the screen.
import ./crossing { Crossing, Move, Turn }
import ./wind { Sky }

pub data App { crossing: Crossing, last_turn: Turn? = none }

pub fn App.new(seed: Int) -> App {
  App { crossing: Crossing.new(16, :firm, Sky.new(:fresh, seed)) }
}

pub fn App.play(edit self, move: Move) {
  if not @crossing.allows(move) { return }
  has_canceled = @crossing.cancels(move)
  outcome = @crossing.play(move)
  @last_turn = Turn { move, outcome, has_canceled }
  if outcome is :arrived { self = App.new(0) }
}
