// Which screen shows, and what each key does.
import extra/term_ui as ui
import extra/tui { Key }
import ./app { App }
import ./crossing { Move }
import ./readout
import ./scene
import ./stage { Stage }

// This runs again after every key or timer, so it changes the state only inside a handler.
pub fn show(edit app: App) {
  ui.with_size((columns, rows) => {
    // No key plays a turn while the player can't see the line.
    if columns < stage.columns or rows < stage.rows {
      ui.text("Make the terminal at least {stage.columns} by {stage.rows}, or press q to quit.")
      return
    }

    if pressed_move() is some(move) { app.play(move) }
    ui.canvas((edit frame) => {
      frame.put_frame((columns - stage.columns) / 2, (rows - stage.rows) / 2, draw(app).frame)
    })
  })

  if ui.is_pressed(:char('q')) { ui.quit() }
}

const move_keys: List<(Key, Move)> = [
  (:right, :step),
  (:up, :wait),
  (:char(' '), :wait),
  (:down, :crouch),
  (:char('b'), :lean_back),
  (:char('f'), :lean_forward),
]

fn pressed_move() -> Move? {
  for (key, move) in move_keys {
    if ui.is_pressed(key) { return move }
  }

  none
}

fn draw(app: App) -> Stage {
  var on = Stage.new()
  scene.draw(edit on, app.crossing)
  readout.draw(edit on, app.crossing, app.last_turn)
  on.list_keys([("q", "quit")])
  on
}
