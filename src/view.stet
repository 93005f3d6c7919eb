// Which screen shows, and what each key does.
import extra/term_ui as ui
import extra/tui { Key }
import ./app { App }
import ./chart
import ./crossing { Move }
import ./expedition { pulley_minutes }
import ./header
import ./logbook_page
import ./pages
import ./plan_page
import ./range { Direction, book_count }
import ./readout
import ./scene
import ./stage { Stage }

const frame_time = 25ms

const not_saved = "Not saved"

// This runs again after every key or timer, so it changes the state only inside a handler.
pub fn show(edit app: App) {
  ui.with_size((columns, rows) => {
    // No key plays a turn while the player can't see the line.
    if columns < stage.columns or rows < stage.rows {
      if app.saving is :failed { ui.text(not_saved) }
      ui.text("Make the terminal at least {stage.columns} by {stage.rows}, or press q to quit.")
      return
    }

    handle_keys(edit app)
    ui.canvas((edit frame) => {
      frame.put_frame((columns - stage.columns) / 2, (rows - stage.rows) / 2, draw(app).frame)
    })
  })

  if app.glide is not none and ui.every("glide", frame_time) { app.advance_glide() }
  if ui.is_pressed(:char('q')) { ui.quit() }
}

const move_keys: List<(Key, Move)> = [
  (:right, :step),
  (:up, :wait),
  (:char(' '), :wait),
  (:down, :crouch),
  (:char('b'), :lean_back),
  (:char('f'), :lean_forward),
  (:char('t'), :tighten),
]

const direction_keys: List<(Key, Direction)> = [
  (:up, :north),
  (:right, :east),
  (:down, :south),
  (:left, :west),
]

const part_keys: List<(Key, Int)> = [
  (:char('1'), 1),
  (:char('2'), 2),
  (:char('3'), 3),
  (:char('4'), 4),
  (:char('5'), 5),
]

fn pressed<T: Copy>(keys: [(Key, T)]) -> T? {
  for (key, meaning) in keys {
    if ui.is_pressed(key) { return meaning }
  }

  none
}

fn handle_keys(edit app: App) {
  if app.screen() is not :question {
    if ui.is_pressed(:char('?')) { app.shows_help = not app.shows_help }
    if ui.is_pressed(:char('l')) { app.open_logbook() }
  }

  match app.screen() {
    :help => if ui.is_pressed(:enter) or ui.is_pressed(:escape) { app.shows_help = false }
    :logbook => {
      if edit app.browser is some(browser) {
        if ui.is_pressed(:up) { browser.choose_row(app.logbook, -1) }
        if ui.is_pressed(:down) { browser.choose_row(app.logbook, 1) }
        if ui.is_pressed(:char('g')) { browser.ask_to_give_up(app.logbook) }
        if pressed(part_keys) is some(part) { browser.read_story(app.logbook, part) }
      }

      if ui.is_pressed(:enter) { app.open_chosen() }
      if ui.is_pressed(:char('n')) { app.next_range() }
      if ui.is_pressed(:escape) { app.close_logbook() }
    }
    :story => if edit app.browser is some(browser) {
      if pressed(part_keys) is some(part) { browser.read_story(app.logbook, part) }
      if ui.is_pressed(:enter) or ui.is_pressed(:escape) { browser.close_story() }
    }
    :question => {
      if ui.is_pressed(:char('y')) { app.give_up_chosen() }
      ui.on_event(event => {
        if edit app.browser is some(browser) { browser.close_question() }

        // The keys that quit or suspend the game go on to do that.
        event is not :key(:char('q'), :plain) | :key(:char('c' | 'z'), :ctrl)
      })
    }
    :map => {
      if pressed(direction_keys) is some(direction) { app.face(direction) }
      if ui.is_pressed(:enter) { app.set_out() }
    }
    :rigging => {
      if pressed(direction_keys) is some(direction) and edit app.plan is some(plan) {
        plan.move_field(direction.south_by)
        plan.change_choice(direction.east_by)
      }

      if ui.is_pressed(:enter) { app.rig_plan() }
      if ui.is_pressed(:escape) { app.plan = none }
    }
    :line => {
      if pressed(move_keys) is some(move) { app.play(move) }
      if ui.is_pressed(:char('x')) { app.retreat() }
    }
    :book => if ui.is_pressed(:enter) { app.close_book() }
    :ending => {
      if ui.is_pressed(:char('r')) { app.start_new_day() }
      if ui.is_pressed(:char('n')) { app.next_range() }
    }
  }
}

fn draw(app: App) -> Stage {
  var on = Stage.new()
  day = app.day
  here = day.range.spires[day.spire].name
  match app.screen() {
    :help => {
      pages.draw_help(edit on)
      on.list_keys([("Enter", "play")])
    }
    :logbook | :question => {
      browser = app.browser else panic("this screen only shows with the logbook open")
      logbook_page.draw(edit on, app.logbook, browser)
    }
    :story => {
      part = app.browser?.part else panic("this screen only shows with a part to read")
      on.write(1, 0, "Logbook", :text, bold: true)
      pages.draw_entry(edit on, part, "The story, part {part} of {book_count}")
      on.list_keys([("1-5", "another part"), ("Esc", "back")])
    }
    :map => {
      header.draw(edit on, day, "Range {app.seed}, on {here}")
      chart.draw(edit on, day, app.heading)
      on.list_keys([("←↑↓→", "pick a spire"), ("Enter", "go")])
    }
    :rigging => {
      plan = app.plan else panic("this screen only shows with a plan")
      header.draw(edit on, day, "{here} to {day.range.spires[plan.to].name}")
      plan_page.draw(edit on, plan, day.range.gap(day.spire, plan.to), day.daylight)
      on.list_keys([("↑↓", "row"), ("←→", "choose"), ("Enter", "rig it"), ("Esc", "map")])
    }
    :line => {
      walk = day.walk else panic("this screen only shows during a walk")
      line = walk.crossing.line
      there = day.range.spires[walk.to].name
      header.draw(edit on, day, "To {there}, {line.tension.name}: {line.tension.speed} a turn")
      match app.glide {
        some(glide) => scene.draw(edit on, glide.from, day.daylight, glide.drift())
        none => scene.draw(edit on, walk.crossing, day.daylight)
      }

      // Gusts never glide, since a countdown that lagged would be wrong. They're drawn over the
      // scene, so that neither she nor a high crest can hide one.
      scene.draw_gusts(edit on, walk.crossing)
      readout.draw(edit on, walk.crossing, app.last_turn)
      on.list_keys([("x", "turn back ({pulley_minutes} min)")])
    }
    :book => {
      header.draw(edit on, day, "Range {app.seed}, on {here}")
      pages.draw_book(edit on, day)
      on.list_keys([("Enter", "close the book")])
    }
    :ending => {
      header.draw(edit on, day, "Range {app.seed}")
      pages.draw_ending(edit on, day)
      best = app.logbook.row(app.seed).best else panic("a day is entered as it ends")
      pages.draw_best(edit on, best, app.is_new_best)
      on.list_keys([("r", "this range again"), ("n", "a new range")])
    }
  }

  if app.saving is :failed {
    on.write(stage.columns - 1 - not_saved.size, stage.rows - 1, not_saved, :bad, bold: true)
  }

  on
}
