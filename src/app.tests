import bytes
import ./expedition
import ./helpers/players

// A game that begins on this line, whether or not a range has its like.
pub fn app_on(take crossing: Crossing) -> App {
  App { ..App.new(1), day: expedition.day_on(crossing) }
}

test "a kept day is refused if its acts aren't allowed, or don't come to its score" {
  var kept = Logbook.new()
  for act in each(diary.acts_to_anvil(), diary.acts_to_anvil()[1..]) {
    _ = kept.record(1, act, expedition.day_with(1, 600, 0))
  }

  expect App.new(1, kept) fails Unplayable {}
  expect App.new(2, kept).day.daylight == 660
}

// Something that the player does. A choice is counted round those that there are.
type Step =
  | go(Direction)
  | move(Move)
  | cross
  | fall_until_dusk
  | turn_back
  | again
  | next
  | open(u8)
  | give_up(u8)
  | restart

// The rules under "The logbook" in README.md, kept plainly: each range's unfinished day, count of
// days and best, and the order of the rows. It holds each day itself, and never replays one.
type Model {
  unfinished: Map<u32, Expedition> = Map(),
  ended: List<(u32, Score)> = [],
  given_up: List<u32> = [],
  last_played_first: List<u32> = [],
  most_books: Int = 0,
}

fn Model.day_in(self, seed: u32) -> Expedition {
  @unfinished.get(seed) else Expedition.new(Course.new(seed).range)
}

fn Model.played(edit self, seed: u32, day: Expedition) {
  @last_played_first = [seed] + @last_played_first.filter(other => other != seed)
  @most_books = max(@most_books, day.books_found.size)
  @unfinished[seed] = day
  if day.is_over() {
    @unfinished.swap_remove(seed)
    @ended.push((seed, Score.of(day)))
  }
}

fn Model.expect_matches(self, kept: Logbook) {
  expect kept.rows.keys().reversed() == @last_played_first and kept.most_books == @most_books
  for seed, row in kept.rows {
    scores = @ended.filter(ended => ended.0 == seed).map(ended => ended.1)
    expect row.days == scores.size + @given_up.count(other => other == seed)
    expect row.best == scores.min_by(score => (-score.books, -score.daylight, score.falls))
    expect row.unfinished?.so_far == @unfinished.get(seed).map(day => Score.of(day))
  }
}

// An Rng can't be compared, so this compares the gusts that come in the next turns instead.
fn expect_same_day(day: Expedition, other: Expedition) {
  expect (day.spire, day.visited, day.lines) == (other.spire, other.visited, other.lines)
  expect Score.of(day) == Score.of(other) and day.ripples_canceled == other.ripples_canceled
  expect day.walk?.to == other.walk?.to
  (some(walk), some(other_walk)) = (day.walk, other.walk) else return
  var one = walk.crossing, two = other_walk.crossing
  for _ in 0..6 {
    expect (one.line, one.at, one.pose) == (two.line, two.at, two.pose)
    expect one.sky.in_sight == two.sky.in_sight
    (one, two) = (one.after(:wait), two.after(:wait))
  }
}

fn App.choose(edit self, model: Model, choice: u8) -> u32? {
  if model.last_played_first.is_empty() { return none }
  place = choice % model.last_played_first.size
  @open_logbook()
  edit browser = @browser else panic("the page is open")
  for _ in 0..place { browser.choose_row(@logbook, 1) }
  model.last_played_first[place]
}

fn App.take_step(edit self, edit model: Model, step: Step) {
  daylight = @day.daylight
  match step {
    :go(direction) => {
      @face(direction)
      @set_out()
      @rig_plan()
    }
    :move(move) => @play(move)
    :cross => while @screen() is :line and @day.walk is some(walk) {
      @play(players.Player.careful.choose_move(walk.crossing))
    }
    :fall_until_dusk => while @screen() is :line {
      @play(if @day.allows(:lean_back) { :lean_back } else { :wait })
    }
    :turn_back => if @screen() is :line { @retreat() }
    :again => if @screen() is :ending { @start_new_day() }
    :next => @next_range()
    :open(choice) => {
      seed = @choose(model, choice) else return
      @open_chosen()
      expect @seed == seed
    }
    :give_up(choice) => {
      seed = @choose(model, choice) else return
      edit browser = @browser else panic("the page is open")
      browser.ask_to_give_up(@logbook)
      if @screen() is :question { @give_up_chosen() }
      @close_logbook()
      if model.unfinished.swap_remove(seed) is not none { model.given_up.push(seed) }
    }
    :restart => {
      kept = bytes.try_decode<Logbook>(bytes.encode(@logbook)) else panic("it reads back")
      expect kept.last_unfinished()
        == model.last_played_first.first_where(seed => model.unfinished.has(seed))
      self = App.new(kept.last_unfinished() else @seed, kept)
    }
  }

  @close_book()
  is_play = step is :go(_) | :move(_) | :cross | :fall_until_dusk | :turn_back
  if is_play and @day.daylight < daylight { model.played(@seed, @day) }
}

test "any mix of playing, switching, giving up and restarting matches a plain model" (
  seed: u32,
  steps: List<Step>,
) {
  set_time_limit(120s)
  var app = App.new(seed), model = Model {}
  for step in steps.first_items(40) {
    app.take_step(edit model, step)
    model.expect_matches(app.logbook)
    if not app.day.is_over() { expect_same_day(app.day, model.day_in(app.seed)) }
  }
}
