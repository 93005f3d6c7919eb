// A Session runs the view with no terminal.

const right = "\x1b[C"

// Returns the text on the screen after these keys are typed.
fn type_into(edit app: App, keys: Str, size: (Int, Int) = (80, 24)) -> Text {
  var session = ui.Session.new(size)
  session.send_keys(keys)
  frame = session.render((edit provider) => with ui.View = edit provider { show(edit app) })
  frame.text()
}

test "each key makes its move" {
  (keys, pose) = each((right, Move.step), ("\x1b[B", Move.crouch), ("\x1b[B\x1b[A", Move.wait))
  var app = App.new(1)
  _ = type_into(edit app, keys)
  expect app.crossing.pose == :on_line(pose)
}

test "after a fall she hangs below the line" {
  var app = App.new(1)
  expect type_into(edit app, "b").lines()[9].contains("┃")
}

test "a small terminal asks for room, and plays no turn" {
  var app = App.new(1)
  expect type_into(edit app, right, (79, 24)).contains("at least 80 by 24")
  expect app.crossing.at == 0
}

test "the screen shows the ripples, and what each move would come to" {
  var app = App.new(1)
  lines = type_into(edit app, right + " ").lines()
  expect lines[12].trim() == "now › +1›      -1›"
  expect lines[22].words().list().join(" ") == "✓ +1 cancels ✓ 0 ✓ 0 ✗ 0 falls ✗ 0 falls"
  expect type_into(edit app, right).contains("her step cancels a crest")
}
