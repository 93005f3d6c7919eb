// The state of the interface, and what the player can do to it. It knows nothing about the screen.
import ./crossing { Crossing, Move }
import ./wind { Sky }

pub data App { crossing: Crossing }

pub fn App.new(seed: Int) -> App {
  App { crossing: Crossing.new(16, :firm, Sky.new(:fresh, seed)) }
}

pub fn App.play(edit self, move: Move) {
  if @crossing.allows(move) and @crossing.play(move) is :arrived { self = App.new(0) }
}
