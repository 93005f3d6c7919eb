// Gusts, and the few turns in which they can be seen coming.
import random

// The chance that a turn brings a gust, and that such a gust is twice as strong.
pub table Wind | gust_percent: Int | strong_percent: Int {
  still        | 0                 | 0
  light        | 30                | 0
  fresh        | 55                | 0
  gale         | 65                | 25
}

// A gust sends a ripple of size `lift` each way from every cell that it covers. Part of it may
// fall on the rock beyond the line.
pub data Gust { first_cell: Int, width: Int, lift: Int }

pub fn Gust.lift_at(self, cell: Int) -> Int {
  if @first_cell <= cell < @first_cell + @width { @lift } else { 0 }
}

pub const turns_in_sight = 4

// `in_sight[0]` lands in the next turn, `in_sight[1]` in the one after it, and so on.
pub type Sky { pub readonly wind: Wind, pub readonly in_sight: List<Gust?>, rng: random.Rng }
  claim @in_sight.size == turns_in_sight
  // The screen has an arrow for each of these, and for no other.
  claim every gust in @in_sight {
    if gust is some(coming) { 1 <= coming.lift.abs() <= 2 }
  }

pub fn Sky.new(wind: Wind, seed: Int) -> Sky {
  claim result.wind == wind and every gust in result.in_sight { gust is none }

  Sky { wind, in_sight: List.filled(turns_in_sight, none), rng: random.new(seed) }
}

// Brings each gust a turn nearer, and may sight a new one that's this wide.
pub fn Sky.advance(edit self, line_length: Int, width: Int) {
  require line_length >= 1

  claim every turn in 1..turns_in_sight { @in_sight[turn - 1] == (old @in_sight)[turn] }
  claim @wind == old @wind
  claim if @wind is :still { @in_sight[turns_in_sight - 1] is none }

  var sighted: Gust? = none
  if @rng.below(100) < @wind.gust_percent {
    strength = if @rng.below(100) < @wind.strong_percent { 2 } else { 1 }
    lift = if @rng.below(2) == 0 { strength } else { -strength }
    sighted = Gust { first_cell: @rng.below(line_length) - width / 2, width, lift }
  }

  @in_sight = @in_sight[1..] + [sighted]
}

// Lets the gusts in sight blow past.
pub fn Sky.clear(edit self) {
  claim @wind == old @wind and every gust in @in_sight { gust is none }

  @in_sight = List.filled(turns_in_sight, none)
}

test "a stronger wind brings more gusts, and only a gale has strong ones" {
  (wind, fewest, most) =
    each((Wind.still, 0, 0), (Wind.light, 250, 350), (Wind.fresh, 500, 600), (Wind.gale, 600, 700))
  var sky = Sky.new(wind, 1), gusts = List<Gust>()
  for _ in 0..1000 {
    sky.advance(10, 3)
    if sky.in_sight[0] is some(gust) { gusts.push(gust) }
  }

  expect fewest <= gusts.size <= most
  expect gusts.any(gust => gust.lift.abs() == 2) == (wind is :gale)
  expect gusts.all(gust => [0, 3, 6, 9].any(cell => gust.lift_at(cell) != 0))
}
