// Players for the tests, from thoughtless to expert.
import ../crossing { Crossing, Move, walking_moves }
import ../expedition { Expedition, minutes_for }
import ../line { Tension }
import ../range { Range, SpireId, distance, neighbors }
import ../rigging { Gap, Rig }

pub type Player =
  | reckless  // always steps
  | careful   // plans four turns ahead, which uses only the gusts that are in sight
  | veteran   // is careful, and has played the range often enough to know each gap's best rig

// Heads for the nearest book that she knows of, by the narrowest gap.
pub fn next_spire(day: Expedition) -> SpireId {
  known = day.range.books.filter(book => day.knows_of_book(book))
  goal = known.min_by(book => distance(day.spire, book)) else panic("there's always a lead")
  neighbors(day.spire)
      .min_by(spire => (distance(spire, goal), day.range.gap(day.spire, spire).width))
    else panic("every spire has a neighbor")
}

fn Player.choose_rig(self, day: Expedition, to: SpireId) -> Rig {
  (near, far) = (day.range.spires[day.spire].anchors, day.range.spires[to].anchors)
  gap = day.range.gap(day.spire, to)
  if self is not :veteran {
    return Rig {
      near: near[0],
      far: far[0],
      tension: if gap.wind is :gale { :tight } else { :firm },
    }
  }

  var rigs = List<Rig>()
  for from in near {
    for onto in far {
      for tension in Tension.all { rigs.push(Rig { near: from, far: onto, tension }) }
    }
  }

  rigs.min_by(rig => minutes_to_cross(rig, gap)) else panic("every spire has an anchor")
}

fn minutes_to_cross(rig: Rig, gap: Gap) -> Int {
  var crossing = rig.string_across(gap), minutes = rig.minutes()
  loop {
    move = Player.careful.choose_move(crossing)
    outcome = crossing.play(move)
    minutes += minutes_for(move, outcome)
    if outcome is :arrived { return minutes }
  }
}

// These players keep the tension that they rigged.
fn choices_on(crossing: Crossing) -> List<Move> {
  walking_moves.filter(move => crossing.allows(move))
}

// What a move is worth over the next turns. Early steps and a calm line are good.
fn worth(crossing: Crossing, move: Move, turns: Int) -> Int {
  var later = copy crossing
  gain = if move is :step { 8 + turns } else { 0 }
  match later.play(move) {
    :arrived => 40 * turns
    :fell(_) => gain - 200
    :held(_) if turns == 1 =>
      gain - later.line.cells.sum(cell => cell.onward.pow(2) + cell.homeward.pow(2))
    :held(_) => {
      choices = choices_on(later)
      gain + (choices.map(next => worth(later, next, turns - 1)).max() else panic("she can wait"))
    }
  }
}

pub fn Player.choose_move(self, crossing: Crossing) -> Move {
  choices = choices_on(crossing)
  if self is :reckless { return choices[0] }
  choices.min_by(move => -worth(crossing, move, 4)) else panic("she can always wait")
}

pub fn Player.play_day(self, seed: Int) -> Expedition {
  var day = Expedition.new(Range.new(seed))
  while not day.is_over() {
    if day.walk is some(walk) {
      _ = day.play(@choose_move(walk.crossing))
      continue
    }

    to = next_spire(day)
    if day.has_line(day.spire, to) {
      day.ride_pulley(to)
    } else {
      day.rig(to, @choose_rig(day, to))
    }
  }

  day
}
