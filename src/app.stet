// The state of the interface, and what the player can do to it. It knows nothing about drawing.
import ./browser { Browser }
import ./course { Course }
import ./crossing { Crossing, Move, Turn }
import ./diary { Act, Replay }
import ./expedition { Expedition }
import ./logbook { Logbook, Score }
import ./plan { Plan }
import ./range { Direction, SpireId }

pub type Screen = help | logbook | question | story | map | rigging | line | book | ending

// After a move, the picture shows the ripples running on from where they were. It's only for
// show: the turn has been played, and the next key needn't wait for it.
pub data Glide { from: Crossing, speed: Int, frame: Int = 1 }

const glide_frames = 8

pub fn Glide.drift(self) -> F64 { F64(@speed * @frame) / F64(glide_frames) }

// Whether the logbook's file has all that the logbook does. A change makes a save due.
pub type Saving = done | due | failed

pub type App {
  pub readonly seed: u32,
  pub readonly day: Expedition,
  pub readonly logbook: Logbook,
  pub readonly saving: Saving = :done,
  // Whether the day has ended as its range's best.
  pub readonly is_new_best: Bool = false,
  // The neighbor that's picked on the map.
  pub readonly heading: SpireId? = none,
  pub plan: Plan? = none,
  pub readonly last_turn: Turn? = none,
  pub readonly glide: Glide? = none,
  pub shows_help: Bool = false,
  // The logbook's page, while it's open.
  pub browser: Browser? = none,
  is_reading: Bool = false,
  course: ProofOnly<Course>,
}
  // The game is only ever played in a range that can be finished.
  claim identical(@day.range, @course.range)
  claim identical(@day.range, Course.new(@seed).range)
  // Until the day ends, the logbook has the acts that lead to it, and lists it as it stands.
  claim if not @day.is_over() {
    identical(diary.day_after(@day.range, @logbook.row(@seed).acts()), some(@day))
  }
  claim if @logbook.row(@seed).unfinished is some(kept) {
    not @day.is_over() and kept.so_far == Score.of(@day)
  }
  // Whatever changes the logbook calls for a save, and only a try at one settles that.
  claim every method except [note_save] {
    @saving is :due or (@saving == old @saving and identical(@logbook, old @logbook))
  }
  claim every method { logbook.keeps_records(old @logbook, @logbook) }
  // Short of giving up, only the open range's row changes, and it counts a day just as that ends.
  claim every method except [give_up_chosen] {
    every seed: u32 {
      if seed == old @seed {
        has_ended = @day.is_over() and not (old @day).is_over()
        @logbook.row(seed).days == (old @logbook).row(seed).days + if has_ended { 1 } else { 0 }
      } else {
        @logbook.row(seed) == (old @logbook).row(seed)
      }
    }
  }

// The logbook has an unfinished day that the range's rules don't lead to.
pub data Unplayable {}

// Takes up the range's unfinished day, or else begins at a fresh morning.
pub fn App.new(seed: u32, take logbook: Logbook = Logbook.new()) -> App {
  claim if succeeds {
    result.seed == seed and identical(result.logbook, old logbook)
  }

  claim if succeeds { not result.day.is_over() and result.saving is :done }

  course = Course.new(seed)
  row = logbook.row(seed)
  Replay { day, last_turn } = diary.replay(course.range, row.acts()) else fail Unplayable {}
  if row.unfinished is some(kept) and (day.is_over() or Score.of(day) != kept.so_far) {
    fail Unplayable {}
  }

  App { seed, course: proof_only(course), day, last_turn, logbook }
}

// **Stopping changes nothing.** A game that starts from the logbook of one that's in the middle of
// a day has that same day, down to the gusts that are still to come.
pub fn takes_up_the_same_day(stopped: App) -> ProofOnly<Bool> {
  require not stopped.day.is_over()

  claim result

  started = App.new(stopped.seed, stopped.logbook) catch _ { return proof_only(false) }
  proof_only(identical(started.day, stopped.day))
}

pub fn App.screen(self) -> Screen {
  if @shows_help { return :help }
  if @browser is some(browser) {
    if browser.part is not none { return :story }
    return if browser.notice is some(:question) { :question } else { :logbook }
  }

  if @is_reading { return :book }
  if @day.is_over() { return :ending }
  if @day.walk is not none { :line } else if @plan is not none { :rigging } else { :map }
}

// All daylight is spent here, so the logbook misses none of it.
fn App.spend(edit self, act: Act) {
  @last_turn = diary.perform(edit @day, act)
  @is_new_best = @logbook.record(@seed, act, @day)
  @saving = :due
}

pub fn App.note_save(edit self, has_worked: Bool) {
  @saving = if has_worked { :done } else { :failed }
}

pub fn App.face(edit self, direction: Direction) {
  if range.neighbor(@day.spire, direction) is some(spire) { @heading = spire }
}

pub fn App.set_out(edit self) {
  to = @heading else return
  if not @day.can_set_out(to) { return }
  if @day.has_line(@day.spire, to) {
    @spend(:ride_pulley(to))
    @heading = none
  } else {
    @plan = Plan.new(@day.range, @day.spire, to)
  }
}

pub fn App.rig_plan(edit self) {
  plan = @plan.take() else return
  @spend(:rig(plan.to, plan.rig))
  (@heading, @glide) = (none, none)
}

pub fn App.play(edit self, move: Move) {
  if not @day.allows(move) { return }
  @glide = @day.walk.map(walk => Glide {
    from: walk.crossing,
    speed: walk.crossing.tension_for(move).speed,
  })

  books_before = @day.books_found.size
  @spend(:move(move))
  @is_reading = @day.books_found.size > books_before
}

pub fn App.advance_glide(edit self) {
  edit glide = @glide else return
  glide.frame += 1
  if glide.frame >= glide_frames { @glide = none }
}

pub fn App.close_book(edit self) { @is_reading = false }

pub fn App.retreat(edit self) {
  if not @day.is_over() { @spend(:retreat) }
}

// The game with this range's day in place of the present one. It's built as a new game is, so that
// no plan, open book or page outlasts the day that it was for. Only `saving` carries over, since
// it's about the logbook's file, and changing days doesn't bring that up to date.
fn App.with_day(self, seed: u32, take logbook: Logbook) -> App {
  App { ..App.new(seed, logbook), saving: @saving }
}

// The same for a range with no unfinished day, which can't fail.
fn App.with_morning(self, seed: u32, take logbook: Logbook) -> App {
  require logbook.row(seed).unfinished is none

  @with_day(seed, logbook) catch _ { panic("a morning has nothing to replay") }
}

// Begins a fresh morning in the same range, once its day has ended.
pub fn App.start_new_day(edit self) { self = @with_morning(@seed, copy @logbook) }

pub fn App.next_range(edit self) {
  self = @with_morning(@logbook.next_unplayed(@seed), copy @logbook)
}

pub fn App.open_logbook(edit self) {
  if edit @browser is some(browser) {
    browser.close_story()
  } else {
    @browser = Browser.new(was_on_help: @shows_help)
  }

  @shows_help = false
}

pub fn App.close_logbook(edit self) {
  browser = @browser.take() else return
  @shows_help = browser.was_on_help
}

// The range whose row is chosen on the logbook's page.
fn App.chosen_range(self) -> u32? {
  browser = try @browser
  browser.chosen_range(@logbook)
}

pub fn App.open_chosen(edit self) {
  seed = @chosen_range() else return
  self = @with_day(seed, copy @logbook) catch _ {
    if edit @browser is some(browser) { browser.say_unplayable() }
    return
  }
}

pub fn App.give_up_chosen(edit self) {
  // The chosen range's unfinished day is counted and gone, and no other row changes.
  claim if (old self).chosen_range() is some(chosen) {
    before = (old @logbook).row(chosen)
    counted = if before.unfinished is none { 0 } else { 1 }
    after = @logbook.row(chosen)
    after.days == before.days + counted and after.best == before.best and after.unfinished is none
  }

  claim every other: u32 {
    some(other) == (old self).chosen_range() or @logbook.row(other) == (old @logbook).row(other)
  }

  seed = @chosen_range() else return
  if edit @browser is some(browser) { browser.close_question() }
  var logbook = copy @logbook
  logbook.give_up(seed)
  if seed == @seed {
    // It was the day behind the page, so a fresh morning takes its place. The page stays open,
    // since the player hasn't asked to leave it.
    page = @browser
    self = @with_morning(seed, logbook)
    @browser = page
  } else {
    @logbook = logbook
  }

  @saving = :due
}
