// One walk along one line: what she can do in a turn, and when she falls.
import ./line { Cell, Length, Line, Tension, homeward_after, onward_after }
import ./wind { Gust, Sky, turns_in_sight }

// Each move is also her stance for that turn. It holds while the line's height under her is from
// `lowest` to `highest`.
pub table Move | lowest: Int | highest: Int {
  step         | 0           | 1
  wait         | -1          | 1
  crouch       | -2          | 2
  lean_back    | -3          | -2
  lean_forward | 2           | 3
  tighten      | -1          | 1
}

// The moves that leave the line's tension as it is. The screen lists them in this order, and the
// scout tries them in it, so a change here would change the routes that kept days depend on.
pub const walking_moves: [Move; 5] = [:step, :wait, :crouch, :lean_back, :lean_forward]

claim every move: Move { walking_moves.has(move) == (move is not :tighten) }

pub fn Move.holds(self, height: Int) -> Bool { @lowest <= height <= @highest }

// Only a wave of more than 3 leaves her with no stance to take where she is.
claim every height: Int {
  if -3 <= height <= 3 {
    Move.all.any(move => move is not :step | :tighten and move.holds(height))
  }
}

// A footfall sends a dip of this size each way.
pub const step_ripple = -1

pub type Pose = on_line(Move) | hanging

// The height is the one that met her, before her own move changed it.
pub type Outcome = held(height: Int) | fell(height: Int) | arrived

pub data Turn { move: Move, outcome: Outcome, has_canceled: Bool }

pub type Crossing {
  pub readonly line: Line,
  pub readonly at: Size,
  pub readonly pose: Pose,
  pub readonly sky: Sky,
}
  claim @at < @line.cells.size
  // Nothing can knock her off again as she climbs back, and no gust is on its way.
  claim if @pose is :hanging { @is_calm() }

// The line is still, and the sky is empty.
pub spec fn Crossing.is_calm(self) -> Bool {
  (every cell in @line.cells { cell == Cell {} }) and every gust in @sky.in_sight { gust is none }
}

pub fn Crossing.new(length: Length, tension: Tension, take sky: Sky) -> Crossing {
  Crossing { line: Line.still(length, tension), at: 0, pose: :on_line(:wait), sky }
}

// She has to get up from a crouch before she steps, and from the leash before anything else. A
// tight line can't be tightened.
pub fn Crossing.allows(self, move: Move) -> Bool {
  claim if move is :wait { result }
  claim if @pose is :on_line(_) and move is not :step | :tighten { result }
  claim if move is :step {
    result == (@pose is :on_line(stance) and stance is not :crouch)
  }

  claim if move is :tighten {
    result == (@pose is :on_line(_) and @line.tension is :slack | :firm)
  }

  claim if @pose is :hanging { result == (move is :wait) }

  if move is :tighten and @line.tension is :tight { return false }
  match @pose {
    :hanging => move is :wait
    :on_line(:crouch) => move is not :step
    :on_line(_) => true
  }
}

// The cell that this move ends in. One past the last cell is the far spire.
pub fn Crossing.target(self, move: Move) -> Size {
  claim result - @at == if move is :step { 1 } else { 0 }

  if move is :step { @at + 1 } else { @at }
}

// The line's tension in this move's turn, and from then on.
pub fn Crossing.tension_for(self, move: Move) -> Tension {
  claim (result == @line.tension) == (move is not :tighten or @line.tension is :tight)

  if move is :tighten { @line.tension.tighter() } else { @line.tension }
}

// The line as she'll meet it in the next turn, which is the same for every move but tightening.
pub fn Crossing.next_line(self, move: Move = :wait) -> Line {
  claim is_a_turn_later(result, @line.at_tension(@tension_for(move)), @sky.in_sight[0])

  a_turn_later(@line.at_tension(@tension_for(move)), @sky.in_sight[0])
}

// `later` holds the ripples that were on `line`, the gust that lands, and nothing else.
spec fn is_a_turn_later(later: Line, line: Line, landing: Gust?) -> Bool {
  later.cells.size == line.cells.size
    and later.tension == line.tension
    and every at, cell in later.cells {
      lift = lift_shown(landing, at)
      cell.onward == onward_after(line.cells, line.tension.speed, at) + lift
        and cell.homeward == homeward_after(line.cells, line.tension.speed, at) + lift
    }
}

spec fn lift_shown(gust: Gust?, at: Int) -> Int {
  if gust is some(shown) and 0 <= at - shown.first_cell < shown.width { shown.lift } else { 0 }
}

fn a_turn_later(take line: Line, landing: Gust?) -> Line {
  claim is_a_turn_later(result, old line, landing)

  line.travel()
  gust = landing else return line
  spec traveled = line
  for at in 0..line.cells.size {
    invariant every i, cell in line.cells {
      lift = if i < at { lift_shown(landing, i) } else { 0 }
      cell.onward == traveled.cells[i].onward + lift
        and cell.homeward == traveled.cells[i].homeward + lift
    }

    line.push(at, gust.lift_at(at))
  }

  line
}

// The line in each turn that's in sight, if she adds nothing to it and soaks nothing up.
pub fn Crossing.forecast(self) -> List<Line> {
  claim result.size == 4 and is_a_turn_later(result[0], @line, @sky.in_sight[0])
  claim every turn in 1..4 {
    is_a_turn_later(result[turn], result[turn - 1], @sky.in_sight[turn])
  }

  var lines = List<Line>(), line = @line
  for done, gust in @sky.in_sight {
    invariant lines.size == done and line == if done == 0 { @line } else { lines[done - 1] }
    invariant if done > 0 { is_a_turn_later(lines[0], @line, @sky.in_sight[0]) }

    line = a_turn_later(line, gust)
    lines.push(line)
  }

  lines
}

// What this move would come to. It changes nothing, so the screen can show it beforehand.
pub fn Crossing.outcome(self, move: Move) -> Outcome {
  // **No fall by luck.** All that counts is her stance and the height under her.
  claim match result {
    :arrived => move is :step and @at + 1 == @line.cells.size
    :held(height) => height == @height_met(move) and move.lowest <= height <= move.highest
    :fell(height) => height == @height_met(move) and not move.lowest <= height <= move.highest
  }

  under_her = @next_line(move).cells.get(@target(move)) else return :arrived
  height = under_her.height()
  if move.holds(height) { :held(height) } else { :fell(height) }
}

spec fn Crossing.height_met(self, move: Move) -> Int? {
  cell = try @next_line(move).cells.get(if move is :step { @at + 1 } else { @at })
  cell.onward + cell.homeward
}

// Whether this move is a well-timed step, which wipes out a ripple that arrives in her cell.
pub fn Crossing.cancels(self, move: Move) -> Bool {
  if move is not :step or @outcome(move) is not :held(_) { return false }
  met = @next_line().cells[@target(move)]
  met.onward + step_ripple == 0 or met.homeward + step_ripple == 0
}

// Plays one turn. The ripples move first, and then she meets whatever is under her.
pub fn Crossing.play(edit self, move: Move) -> Outcome {
  require @allows(move)

  claim result == (old self).outcome(move)
  claim @line.cells.size == (old @line).cells.size

  // Only tightening changes the tension, by one notch, and it does even if she falls.
  claim if move is :tighten {
    ((old @line).tension, @line.tension) is (:slack, :firm) | (:firm, :tight)
  } else {
    @line.tension == (old @line).tension
  }

  claim result is :arrived or (@pose is :hanging) == (result is :fell(_))
  claim if result is :held(_) { @pose == :on_line(move) }
  claim if old @pose is :hanging { result == :held(0) }
  claim result is :arrived or @at == (old self).target(move)

  // A step adds a dip to each ripple in its cell, which cancels a crest of one. A crouch takes both
  // ripples, and no move touches another cell.
  claim if result is :held(_) {
    every at, met in (old self).next_line(move).cells {
      match move {
        :step if at == @at =>
          @line.cells[at].onward == met.onward - 1 and @line.cells[at].homeward == met.homeward - 1
        :crouch if at == @at => @line.cells[at] == Cell {}
        else => @line.cells[at] == met
      }
    }
  }

  // **No gust comes unseen.** A new one can only appear at the far end of what's in sight. A fall
  // lets them all blow past, and the step onto rock changes nothing.
  claim match result {
    :held(_) => every turn in 1..turns_in_sight {
      @sky.in_sight[turn - 1] == (old @sky).in_sight[turn]
    }
    :fell(_) => @is_calm()
    :arrived => identical(self, old self)
  }

  claim @sky.wind == (old @sky).wind

  outcome = @outcome(move)
  match outcome {
    :arrived => {}
    :fell(_) => {
      // Her weight on the leash stills the line, and the gusts blow past while she hangs.
      @at = @target(move)
      @line = Line.still(@line.cells.size, @tension_for(move))
      @pose = :hanging
      @sky.clear()
    }
    :held(_) => {
      @at = @target(move)
      @line = @next_line(move)
      @pose = :on_line(move)
      @sky.advance(@line.cells.size, @line.tension.gust_width)
      if move is :step { @line.push(@at, step_ripple) }
      if move is :crouch { @line.soak_up(@at) }
    }
  }

  outcome
}

// The crossing that this move would leave, for claims about more than one turn.
pub fn Crossing.after(self, move: Move) -> Crossing {
  require @allows(move)

  var later = copy self
  _ = later.play(move)
  later
}

// **A well-timed step cancels a ripple.** `met` is what arrives in the cell where her move ends.
pub proof fn steps_cancel_crests(before: Crossing, move: Move, met: Cell) {
  require before.allows(move)
  require before.next_line().cells.get(before.target(move)) == some(met)

  spec after = before.after(move)
  spec left = after.line.cells[after.at]

  // A move is said to cancel just when it's a step that holds, and a crest that arrived is gone.
  claim before.cancels(move)
    == (after.pose == :on_line(:step)
      and ((met.onward > 0 and left.onward == 0) or (met.homeward > 0 and left.homeward == 0)))

  // The instructions promise this much. A height of +1 isn't enough, since it may be 2 and -1.
  claim if move is :step and (met == Cell { onward: 1 } or met == Cell { homeward: 1 }) {
    before.cancels(move) and left.onward <= 0 and left.homeward <= 0
  }
}

// Tightening comes to just what a wait would, if the line had already been a notch tighter.
pub proof fn tightening_is_a_wait(before: Crossing, tighter: Crossing) {
  require before.allows(:tighten)
  require (before.line.tension, tighter.line.tension) is (:slack, :firm) | (:firm, :tight)
  require tighter.line.cells == before.line.cells and tighter.at == before.at
  require identical(tighter.sky, before.sky)

  spec after = before.after(:tighten)
  spec waited = tighter.after(:wait)
  claim before.outcome(:tighten) == tighter.outcome(:wait)
  claim after.line == waited.line and after.at == before.at

  // Unless it throws her, she's left standing, and can step at once.
  claim after.allows(:step) == (before.outcome(:tighten) is :held(_))
}

// Whatever she does on the line, and even if she falls, the gust that's about to land has been in
// sight for four turns, unchanged, and has counted down 4, 3, 2, 1.
pub proof fn gusts_give_four_turns_of_warning(first: Crossing, moves: [Move; 3]) {
  require first.allows(moves[0])

  spec second = first.after(moves[0])

  require second.allows(moves[1])

  spec third = second.after(moves[1])

  require third.allows(moves[2])

  spec fourth = third.after(moves[2])

  require first.outcome(moves[0]) is not :arrived,
    second.outcome(moves[1]) is not :arrived,
    third.outcome(moves[2]) is not :arrived

  claim if fourth.sky.in_sight[0] is some(gust) {
    first.sky.in_sight[3] == some(gust)
      and second.sky.in_sight[2] == some(gust)
      and third.sky.in_sight[1] == some(gust)
  }
}

// **The forecast comes true.** If she rides out a turn with no step or crouch, the line is as its
// first row said, and each later row moves up one, unchanged.
pub proof fn forecast_comes_true(before: Crossing, move: Move, was: List<Line>, now: List<Line>) {
  require move is :wait | :lean_back | :lean_forward
  require before.allows(move) and before.outcome(move) is :held(_)
  require was == before.forecast() and now == before.after(move).forecast()

  claim before.after(move).line == was[0]
  claim now[0] == was[1] and now[1] == was[2] and now[2] == was[3]

  // Each pair follows from the pair before it, by the same gust.
  spec after = before.after(move)
  one_line_follows(after.line, was[0], before.line, before.sky.in_sight[0])
  one_line_follows(now[0], was[1], was[0], before.sky.in_sight[1])
  one_line_follows(now[1], was[2], was[1], before.sky.in_sight[2])
  one_line_follows(now[2], was[3], was[2], before.sky.in_sight[3])  // The last row is no different.
}

proof fn one_line_follows(a: Line, b: Line, line: Line, landing: Gust?) {
  require is_a_turn_later(a, line, landing), is_a_turn_later(b, line, landing)

  claim a == b
}
