// Checks that the screen tells the truth during a walk. These tests type into the real view, and
// read each frame as a player would, with no help from the code that drew it.
import extra/term_ui as ui
import extra/tui { Frame }
import ./app { App, app_on }
import ./crossing { Crossing, Move }
import ./line { Tension }
import ./view { key_for }
import ./wind { Gust, Sky }

// The shortest and the longest line that can be rigged, and those between.
type RiggedLength = Size where 8 <= it <= 22

// The characters on the screen. The line's cells fill the columns between its two anchors.
data Picture { rows: List<Text>, first_column: Int, end_column: Int }

fn Picture.of(frame: Frame) -> Picture {
  rows = frame.text().lines().map(row => row + " ".repeat(80 - row.char_count()))
  line_row = (rows.first_where(row => row.contains("●")) else panic("no anchors")).char_list()
  near = line_row.find_where(char => char == '●') else panic("no near anchor")
  far = line_row.find_last_where(char => char == '●') else panic("no far anchor")
  Picture { rows, first_column: near + 1, end_column: far }
}

// What a row has above or below each of the line's cells.
fn Picture.cells(self, row: Int) -> List<Text> {
  chars = @rows[row].char_list()
  chars[@first_column..@end_column].chunks(3).map(cell => cell.map(char => "{char}").join(""))
}

// The instructions say that ↑ adds a crest and ↓ a dip.
table lift_of_arrow(char: Char) -> Int {
  '↑'  => 1
  '↓'  => -1
  '⇈'  => 2
  '⇊'  => -2
  else => 0
}

fn expect_gusts(picture: Picture, crossing: Crossing) {
  for index, gust in crossing.sky.in_sight {
    row = 4 - index
    for at, text in picture.cells(row) {
      lift = if gust is some(coming) { coming.lift_at(at) } else { 0 }
      arrows = text.char_list().map(char => lift_of_arrow(char)).filter(arrow => arrow != 0)
      expect arrows.all(arrow => arrow == lift) and arrows.is_empty() == (lift == 0)
    }

    countdown = picture.rows[row].bytes.filter(byte => byte.is_digit()).utf8_lossy()
    expect countdown == if gust is none { "" } else { "{index + 1}" }
  }
}

fn App.walking(self) -> Crossing? { @day.walk.map(walk => walk.crossing) }

// Makes a move for each pick, and checks every frame from each key until the picture is at rest.
// Returns the text of those frames.
fn watch(take start: Crossing, picks: [u8]) -> List<Text> {
  var app = app_on(start), session = ui.Session.new((80, 24)), screens = List<Text>()
  for pick in picks {
    loop {
      frame =
        session.render((edit provider) => with ui.View = edit provider { view.show(edit app) })
      if app.screen() is not :line { return screens }
      expect_gusts(Picture.of(frame), app.walking() else panic("she's on the line"))
      screens.push(frame.text())
      session.advance(session.next_timeout() else break)
    }

    session.send_keys(key_for(pick_move(app.walking() else panic("she's on the line"), pick)))
  }

  screens
}

// Most picks are safe moves, which keep the line lively where a fall would still it.
fn pick_move(crossing: Crossing, pick: u8) -> Move {
  allowed = Move.all.filter(move => crossing.allows(move))
  safe = allowed.filter(move => crossing.outcome(move) is not :fell(_))
  choices = if safe.is_empty() or pick >= 240 { allowed } else { safe }
  choices[Int(pick) % choices.size]
}

test "every frame of a walk tells the truth" (
  length: RiggedLength,
  tension: Tension,
  seed: Int,
  picks: [u8; 12],
) {
  set_time_limit(120s)
  _ = watch(Crossing.new(length, tension, Sky.new(:gale, seed)), picks)
}

test "a long walk in a gale shows all that there is to show, and truly" {
  set_time_limit(120s)
  crossing = Crossing.new(22, each(Tension.all), Sky.new(:gale, 1))
  screens = watch(crossing, List.filled_by(48, turn => u8(turn % 7)))
  for sight in ["↑↑", "↓↓", "⇈⇈", "⇊⇊"] { expect screens.any(screen => screen.contains(sight)) }
}
