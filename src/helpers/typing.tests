// Types into the real view. A Session runs it with no terminal.
import extra/term_ui as ui
import extra/tui { Frame }
import ../app { App }
import ../course { Course }
import ../line { Tension }
import ../route { Leg }
import ../view
import ./keystrokes { down, key_for, key_toward, right }

// Lets the view take the keys that the session has been sent, and returns what it then draws.
pub fn render(edit session: ui.Session, edit app: App) -> Frame {
  session.render((edit provider) => with ui.View = edit provider { view.show(edit app) })
}

// Returns the text on the screen after these keys are typed.
pub fn type_into(edit app: App, keys: Str, size: (Int, Int) = (80, 24)) -> Text {
  var session = ui.Session.new(size)
  session.send_keys(keys)
  render(edit session, edit app).text()
}

pub fn end_glide(edit app: App) {
  while app.glide is not none { app.advance_glide() }
}

// Like `type_into`, but returns the screen once the picture is at rest.
pub fn type_and_rest(edit app: App, keys: Str) -> Text {
  _ = type_into(edit app, keys)
  end_glide(edit app)
  type_into(edit app, "")
}

// The keys that move a plan's choice from one item of a row to another.
fn keys_to_choose<T: Equal>(row: [T], from: T, to: T) -> Text {
  (some(start), some(end)) = (row.find(from), row.find(to)) else panic("both are in the row")
  right.repeat((end - start).floor_mod(row.size))
}

// Plays one leg of a route, and closes any book that it finds. Returns the keys that it typed.
pub fn type_leg(edit app: App, leg: Leg) -> ignorable Text {
  set_out = key_toward(app.day.spire, leg.to) + "\r"
  _ = type_into(edit app, set_out)
  plan = app.plan else return set_out
  choices = [
    keys_to_choose(plan.near_choices, plan.rig.near, leg.rig.near),
    keys_to_choose(plan.far_choices, plan.rig.far, leg.rig.far),
    keys_to_choose(Tension.all, plan.rig.tension, leg.rig.tension),
  ]
  moves = leg.moves.map(move => key_for(move)).join("")
  cross = choices.join(down) + "\r" + moves
  _ = type_into(edit app, cross)
  close = if app.screen() is :book { "\r" } else { "" }
  _ = type_into(edit app, close)
  set_out + cross + close
}

// The keys that win a fresh day in this range. They leave the fifth book open.
pub fn keys_to_win(seed: u32) -> Text {
  var app = App.new(seed), keys = ""
  for leg in Course.new(seed).route { keys.add(type_leg(edit app, leg)) }
  keys.trim_suffix("\r")
}
