// The choice of anchors and tension for a gap, and what it costs.
import ./crossing { Crossing, Turn }
import ./line { Length, Tension }
import ./wind { Sky, Wind }

// The anchors that are quick to rig stand back from the edge, and add `setback` cells to the line.
pub table Anchor | title: Str        | setback: Int | minutes: Int {
  horn           | "rock horn"       | 0            | 12
  crack          | "cams in a crack" | 1            | 8
  bolts          | "old bolts"       | 2            | 4
  pine           | "stunted pine"    | 3            | 0
}

// The widest gap, between two pines, just fits on the screen.
pub type GapWidth = Int where 8 <= it <= 16

// A gap's gusts come from its own seed, so that a range plays the same way each time.
pub data Gap { width: GapWidth, wind: Wind, gust_seed: Int }

pub table tension_minutes(tension: Tension) -> Int {
  :slack => 2
  :firm  => 20
  :tight => 28
}

pub data Rig { near: Anchor, far: Anchor, tension: Tension }

pub fn Rig.length(self, gap: Gap) -> Length {
  claim gap.width <= result <= 22

  gap.width + @near.setback + @far.setback
}

pub fn Rig.minutes(self) -> Int {
  claim result > 0

  @near.minutes + @far.minutes + tension_minutes(@tension)
}

pub fn Rig.string_across(self, gap: Gap) -> Crossing {
  // She starts at the near end of a still line, so no gust can land in her first four turns.
  claim result.at == 0 and result.pose == :on_line(:wait) and result.is_calm()
  claim result.line.cells.size == @length(gap) and result.line.tension == @tension
  claim result.sky.wind == gap.wind

  Crossing.new(@length(gap), @tension, Sky.new(gap.wind, gap.gust_seed))
}

// The turns of a walk with no pause and no wind, up to the first fall or the far spire. It shows
// the player the rhythm that this length and tension make.
pub fn Rig.rehearse(self, gap: Gap) -> List<Turn> {
  var crossing = @string_across(Gap { ..gap, wind: :still }), turns = List<Turn>()
  loop {
    has_canceled = crossing.cancels(:step)
    outcome = crossing.play(:step)
    turns.push(Turn { move: :step, outcome, has_canceled })
    if outcome is not :held(_) { return turns }
  }
}

test "anchors set the line's length, and with its tension the time to rig it" {
  gap = Gap { width: 10, wind: :gale, gust_seed: 0 }
  rig = Rig { near: :crack, far: :pine, tension: :tight }
  expect rig.minutes() == 8 + 0 + 28
  line = rig.string_across(gap).line
  expect line.cells.size == 14 and line.tension is :tight
}

test "each anchor and tension adds its own cells and minutes, at either end" {
  gap = Gap { width: 10, wind: :still, gust_seed: 0 }
  (anchor, cells, minutes) =
    each((Anchor.horn, 0, 12), (Anchor.crack, 1, 8), (Anchor.bolts, 2, 4), (Anchor.pine, 3, 0))
  (tension, to_tighten) = each((Tension.slack, 2), (Tension.firm, 20), (Tension.tight, 28))
  rig = each(Rig { near: anchor, far: :pine, tension }, Rig { near: :pine, far: anchor, tension })
  expect rig.length(gap) == 10 + cells + 3 and rig.minutes() == minutes + to_tighten
}

test "a rehearsal ignores the wind, and ends at a fall or on the far spire" (rig: Rig, gap: Gap) {
  turns = rig.rehearse(gap)
  expect turns == rig.rehearse(Gap { ..gap, wind: :still })
  expect (turns[turns.size - 1].outcome is :arrived) == (turns.size == rig.length(gap))
  if rig.tension is :slack { expect turns.size == 2 }
}
