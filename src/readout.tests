import ./line { Tension }
import ./wind { Sky }

// The shortest and the longest line that can be rigged, and those between.
type RiggedLength = Size where 8 <= it <= 22

fn screen_rows(crossing: Crossing) -> List<Text> {
  var on = Stage.new()
  scene.draw(edit on, crossing, 0)
  draw(edit on, crossing, none)
  on.frame.text().lines().map(row => row.pad_end(stage.columns))
}

fn text_in_cell(row: Str, crossing: Crossing, at: Int) -> Text {
  column = column_of(crossing.line, at)
  row.char_list()[column..column + cell_columns].map(char => "{char}").join("").trim()
}

test "the screen shows the height that she then meets" (
  length: RiggedLength,
  tension: Tension,
  seed: Int,
  picks: [u8; 16],
) {
  set_time_limit(120s)
  var crossing = Crossing.new(length, tension, Sky.new(:gale, seed))
  for pick in picks {
    rows = screen_rows(crossing)

    // Safe moves keep the line lively, where a fall would still it.
    allowed = Move.all.filter(move => crossing.allows(move))
    safe = allowed.filter(move => crossing.outcome(move) is not :fell(_))
    move = if safe.is_empty() { allowed[0] } else { safe[Int(pick) % safe.size] }
    (:held(height) | :fell(height)) = crossing.play(move) else return
    shown = text_in_cell(rows[forecast_row], crossing, crossing.at)
    expect (if shown == "·" { some(0) } else { shown.to_int() }) == some(height)
  }
}
