// Checks that the screen tells the truth during a walk. These tests type into the real view, and
// read each frame as a player would, with no help from the code that drew it.
import extra/term_ui as ui
import extra/tui { Frame }
import ./app { app_on }
import ./crossing { Crossing, Move }
import ./helpers/keystrokes { key_for }
import ./helpers/screens { words_in }
import ./helpers/typing { render, type_into }
import ./line { Tension }
import ./stage { Ink }
import ./wind { Gust, Sky }

// The shortest and the longest line that can be rigged, and those between.
type RiggedLength = Size where 8 <= it <= 22

// The characters on the screen. The line's cells fill the columns between its two anchors.
data Picture { rows: List<Text>, first_column: Int, end_column: Int }

fn Picture.of(frame: Frame) -> Picture {
  rows = frame.text().lines().map(row => row + " ".repeat(80 - row.char_count()))
  line_row = (rows.first_where(row => row.contains("●")) else panic("no anchors")).char_list()
  near = line_row.find_where(char => char == '●') else panic("no near anchor")
  far = line_row.find_last_where(char => char == '●') else panic("no far anchor")
  Picture { rows, first_column: near + 1, end_column: far }
}

// What a row has above or below each of the line's cells.
fn Picture.cells(self, row: Int) -> List<Text> {
  in_columns(@rows[row].char_list()[@first_column..@end_column], 3)
}

fn in_columns(chars: [Char], width: Int) -> List<Text> {
  chars.chunks(width).map(column => column.map(char => "{char}").join(""))
}

fn Picture.row_labeled(self, label: Str) -> Int {
  @rows.find_where(row => row.trim().starts_with(label)) else panic("no row is labeled {label}")
}

// The numbers in a row, where a blank or a dot is 0.
fn Picture.numbers(self, label: Str) -> List<Int> {
  @cells(@row_labeled(label)).map(text => match text.trim() {
    "" | "·" => 0
    number => number.to_int() else panic("{number} isn't a height")
  })
}

// The instructions say that ↑ adds a crest and ↓ a dip.
table lift_of_arrow(char: Char) -> Int {
  '↑'  => 1
  '↓'  => -1
  '⇈'  => 2
  '⇊'  => -2
  else => 0
}

fn expect_gusts(picture: Picture, crossing: Crossing) {
  for index, gust in crossing.sky.in_sight {
    row = 4 - index
    for at, text in picture.cells(row) {
      lift = if gust is some(coming) { coming.lift_at(at) } else { 0 }
      arrows = text.char_list().map(char => lift_of_arrow(char)).filter(arrow => arrow != 0)
      expect arrows.all(arrow => arrow == lift) and arrows.is_empty() == (lift == 0)
    }

    countdown = picture.rows[row].bytes.filter(byte => byte.is_digit()).utf8_lossy()
    expect countdown == if gust is none { "" } else { "{index + 1}" }
  }
}

fn expect_heights(picture: Picture, crossing: Crossing) {
  expect picture.numbers("now →") == crossing.line.cells.map(cell => cell.onward)
  expect picture.numbers("now ←") == crossing.line.cells.map(cell => cell.homeward)
  for index, label in ["next", "in 2", "in 3", "in 4"] {
    foreseen = crossing.forecast()[index]
    expect picture.numbers(label) == foreseen.cells.map(cell => cell.onward + cell.homeward)
  }
}

// Her cell is shaded in each row of the forecast, and so are those that she could step to by then.
fn expect_reach(frame: Frame, picture: Picture, crossing: Crossing) {
  turns_to_get_up = if crossing.pose is :hanging | :on_line(:crouch) { 1 } else { 0 }
  for turns in 1..=4 {
    runs = frame.runs()[picture.row_labeled("next") + turns - 1]
    colors = runs.flat_map(run => List.filled(run.text.char_count(), run.style.background))
    for at in 0..crossing.line.cells.size {
      is_shaded = colors[picture.first_column + 3 * at] != colors[0]
      expect is_shaded == (0 <= at - crossing.at <= turns - turns_to_get_up)
    }
  }
}

// The moves that have a column each, from left to right. This isn't `walking_moves`, so that a slip
// in that list shows here.
const moves_in_columns: List<Move> = [:step, :wait, :crouch, :lean_back, :lean_forward]

table title(move: Move) -> Str {
  :step         => "→ step"
  :wait         => "↑ wait"
  :crouch       => "↓ crouch"
  :lean_back    => "b lean back"
  :lean_forward => "f lean forward"
  :tighten      => "t tighten (20 min)"
}

fn with_sign(height: Int) -> Text { "{if height > 0 { "+" } else { "" }}{height}" }

// Plays the move on a copy, to find what the screen should have said of it.
fn true_verdict(take crossing: Crossing, move: Move) -> Text {
  if not crossing.allows(move) { return "get up first" }
  match crossing.play(move) {
    :arrived => "✓ onto rock"
    :fell(height) => "✗ {with_sign(height)} falls"
    :held(height) => {
      // A step leaves a dip running each way, unless it has met a crest.
      underfoot = crossing.line.cells[crossing.at]
      has_canceled = move is :step and (underfoot.onward == 0 or underfoot.homeward == 0)
      "✓ {with_sign(height)}{if has_canceled { " cancels" } else { "" }}"
    }
  }
}

fn expect_moves(picture: Picture, crossing: Crossing) {
  rows = picture.rows[20..=22].map(row => in_columns(row.char_list(), 16))
  for index, move in moves_in_columns {
    shown = rows.map(row => row[index].trim())
    is_climb = crossing.pose is :hanging and move is :wait
    expect shown[0] == if is_climb { "↑ climb back" } else { title(move) }
    expect shown[1] == "holds {with_sign(move.lowest)} to {with_sign(move.highest)}"
    expect shown[2] == true_verdict(crossing, move)
  }
}

// Tightening has a row to itself, which is empty when she can't.
fn expect_ratchet(picture: Picture, crossing: Crossing) {
  expect words_in(picture.rows[19])
    == if crossing.pose is :hanging or crossing.line.tension is :tight {
      ""
    } else {
      "{title(:tighten)} holds -1 to +1 {true_verdict(crossing, :tighten)}"
    }
}

// A player may go by color alone, so a fall is red and nothing else in its row is.
fn expect_verdict_colors(frame: Frame) {
  for run in frame.runs()[19] + frame.runs()[22] {
    if run.text.is_blank() { continue }
    expect (run.style.color == Ink.bad.color) == run.text.contains("✗")
  }
}

// Once the picture is at rest, she's in her cell, and the webbing is up at a crest and down at a
// dip. Those of more than 3 may be cut off, or behind a gust.
fn expect_scene(picture: Picture, crossing: Crossing) {
  rows = List.filled_by(12, row => picture.cells(row))
  for at, cell in crossing.line.cells {
    has_figure =
      rows[1..].any(row => row[at].chars.any(char => char is 'o' | '/' | '|' | '<' | '║'))
    expect has_figure == (at == crossing.at)
    if cell.height().abs() > 3 { continue }
    expect any row in 1..12 {
      rows[row][at].char_list()[1] is '⠁'..='⣿' and (8 - row).sign() == cell.height().sign()
    }
  }
}

// Makes a move for each pick, and checks every frame from each key until the picture is at rest.
// The same moves are made on `crossing`, apart from the game, to say what it should show. Returns
// the text of those frames.
fn watch(take crossing: Crossing, picks: [u8]) -> List<Text> {
  var app = app_on(crossing), session = ui.Session.new((80, 24)), screens = List<Text>()
  for pick in picks {
    loop {
      frame = render(edit session, edit app)
      if app.screen() is not :line { return screens }

      picture = Picture.of(frame)
      expect_gusts(picture, crossing)
      expect_heights(picture, crossing)
      expect_reach(frame, picture, crossing)
      expect_moves(picture, crossing)
      expect_ratchet(picture, crossing)
      expect_verdict_colors(frame)
      screens.push(frame.text())

      session.advance(session.next_timeout() else {
        expect_scene(picture, crossing)
        break
      })
    }

    move = pick_move(crossing, pick)
    session.send_keys(key_for(move))
    crossing = crossing.after(move)
  }

  screens
}

// Most picks are safe moves, which keep the line lively where a fall would still it. Few tighten,
// or every line would soon be tight.
fn pick_move(crossing: Crossing, pick: u8) -> Move {
  if pick % 16 == 15 and crossing.allows(:tighten) { return :tighten }
  allowed = moves_in_columns.filter(move => crossing.allows(move))
  safe = allowed.filter(move => crossing.outcome(move) is not :fell(_))
  choices = if safe.is_empty() or pick >= 240 { allowed } else { safe }
  choices[Int(pick) % choices.size]
}

test "every frame of a walk tells the truth" (
  length: RiggedLength,
  tension: Tension,
  seed: Int,
  picks: [u8; 12],
) {
  set_time_limit(120s)
  _ = watch(Crossing.new(length, tension, Sky.new(:gale, seed)), picks)
}

test "a long walk in a gale shows all that there is to show, and truly" {
  set_time_limit(120s)
  crossing = Crossing.new(22, each(Tension.all), Sky.new(:gale, 1))
  screens = watch(crossing, List.filled_by(48, turn => u8(turn % 7)))
  for sight in ["↑↑", "↓↓", "⇈⇈", "⇊⇊"] { expect screens.any(screen => screen.contains(sight)) }
}

test "every frame tells the truth as she tightens a lively line, and then again" {
  set_time_limit(120s)
  picks = List.filled_by(18, turn => if turn % 7 == 6 { u8(15) } else { u8(turn % 7) })
  screens = watch(Crossing.new(12, :slack, Sky.new(:gale, each(0..3))), picks)
  for top in ["slack: 1", "firm: 2", "tight: 4"] {
    expect screens.any(screen => screen.contains(top))
  }
}

test "the screen warns of a fall that only tightening would bring" {
  var app = app_on(crossing.thrown_by_tightening())
  rows = type_into(edit app, "").lines().map(row => words_in(row))
  expect rows[14].starts_with("next · ") and rows[19].ends_with("✗ +2 falls")

  screen = type_into(edit app, "t")
  expect screen.contains("A crest of 2 throws her") and screen.contains("tight: 4 a turn")
  expect screen.contains("08:45") and screen.contains("climb back")
}

test "a fall is blamed on the height that threw her" {
  (moves, blame) = each<(List<Move>, Text)>(
    ([:step, :step], "A dip of 1 throws her"),
    ([:step, :wait, :wait, :lean_back], "A crest of 1 throws her"),
    ([:lean_forward], "She leans on nothing"),
  )
  var app = app_on(Crossing.new(9, :slack, Sky.new(:still, 0)))
  expect type_into(edit app, moves.map(move => key_for(move)).join("")).contains(blame)
}
