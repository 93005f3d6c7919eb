// The numbers under the picture of a crossing: the ripples now, the forecast, and her moves.
import ./crossing { Crossing, Move, Turn, walking_moves }
import ./expedition { tighten_minutes }
import ./scene { cell_columns, column_of }
import ./stage { Ink, Stage }

const ripples_row = 12
const forecast_row = 14
const message_row = 18
const ratchet_row = 19
const moves_row = 20
const move_columns = 16

pub fn draw(edit on: Stage, crossing: Crossing, last_turn: Turn?) {
  draw_ripples(edit on, crossing)
  draw_forecast(edit on, crossing)
  for index, move in walking_moves { draw_move(edit on, crossing, move, column_layout(index)) }

  // The forecast is for the present tension, so only this row shows what tightening would meet.
  if crossing.allows(:tighten) { draw_move(edit on, crossing, :tighten, ratchet_layout) }

  (message, ink) = if last_turn is some(turn) {
    describe(turn)
  } else {
    ("She stands up on the line. The numbers are its height: + a crest, - a dip.", Ink.faint)
  }

  on.center(stage.columns / 2, message_row, message, ink)
}

pub fn signed(height: Int) -> Text {
  if height > 0 { "+{height}" } else { "{height}" }
}

pub fn height_ink(height: Int) -> Ink {
  if height > 0 { :crest } else if height < 0 { :dip } else { :faint }
}

fn label(edit on: Stage, crossing: Crossing, row: Int, text: Str) {
  on.write(column_of(crossing.line, 0) - text.char_count() - 1, row, text, :faint)
}

fn draw_ripples(edit on: Stage, crossing: Crossing) {
  label(edit on, crossing, ripples_row, "now →")
  label(edit on, crossing, ripples_row + 1, "now ←")
  for at, cell in crossing.line.cells {
    column = column_of(crossing.line, at)
    if cell.onward != 0 {
      on.write(column, ripples_row, signed(cell.onward), height_ink(cell.onward))
    }

    if cell.homeward != 0 {
      on.write(column, ripples_row + 1, signed(cell.homeward), height_ink(cell.homeward))
    }
  }
}

// Each row is a turn later than the one above. The cells that she could reach by then are shaded.
fn draw_forecast(edit on: Stage, crossing: Crossing) {
  for index, line in crossing.forecast() {
    row = forecast_row + index
    label(edit on, crossing, row, if index == 0 { "next" } else { "in {index + 1}" })
    steps = if crossing.allows(:step) { index + 1 } else { index }
    for at, cell in line.cells {
      column = column_of(line, at)
      is_in_reach = crossing.at <= at <= crossing.at + steps
      if is_in_reach { on.fill(column, row, cell_columns, Ink.highlight.color) }

      height = cell.height()
      text = if height == 0 { " ·" } else { signed(height) }
      on.write(column, row, text, height_ink(height), bold: is_in_reach)
    }
  }
}

const tighten_title = "tighten ({tighten_minutes} min)"

table key_and_title(move: Move) -> (Str, Str) {
  :step         => ("→", "step")
  :wait         => ("↑", "wait")
  :crouch       => ("↓", "crouch")
  :lean_back    => ("b", "lean back")
  :lean_forward => ("f", "lean forward")
  :tighten      => ("t", tighten_title)
}

data Spot { column: Int, row: Int }

// Where a move's key and title go, the heights that it holds, and what it would come to.
data Layout { key: Spot, holds: Spot, verdict: Spot }

// The walking moves stand side by side, in a column each.
fn column_layout(index: Int) -> Layout {
  column = 1 + index * move_columns
  Layout {
    key: Spot { column, row: moves_row },
    holds: Spot { column, row: moves_row + 1 },
    verdict: Spot { column, row: moves_row + 2 },
  }
}

// There's no room for a sixth column, so tightening has a row above them.
const ratchet_layout = Layout {
  key: Spot { column: 1, row: ratchet_row },
  holds: Spot { column: 21, row: ratchet_row },
  verdict: Spot { column: 37, row: ratchet_row },
}

fn draw_move(edit on: Stage, crossing: Crossing, move: Move, layout: Layout) {
  (key, title) = key_and_title(move)
  is_climb = crossing.pose is :hanging and move is :wait
  on.write(layout.key.column, layout.key.row, key, :gold, bold: true)
  on.write(
    layout.key.column + 2,
    layout.key.row,
    if is_climb { "climb back" } else { title },
    :text,
  )
  on.write(layout.holds.column, layout.holds.row, describe_holds(move), :faint)

  (verdict, ink) = preview(crossing, move)
  on.write(layout.verdict.column, layout.verdict.row, verdict, ink)
}

fn describe_holds(move: Move) -> Text { "holds {signed(move.lowest)} to {signed(move.highest)}" }

fn preview(crossing: Crossing, move: Move) -> (Text, Ink) {
  if not crossing.allows(move) { return ("get up first", :faint) }
  match crossing.outcome(move) {
    :arrived => ("✓ onto rock", :good)
    :held(height) if crossing.cancels(move) => ("✓ {signed(height)} cancels", :gold)
    :held(height) => ("✓ {signed(height)}", :good)
    :fell(height) => ("✗ {signed(height)} falls", :bad)
  }
}

fn describe(turn: Turn) -> (Text, Ink) {
  match turn.outcome {
    :arrived => ("She steps onto the rock.", :good)
    :fell(0) => ("She leans on nothing, and drops onto her leash.", :bad)
    :fell(height) => ("{ripple_name(height)} throws her, and the leash catches her.", :bad)
    :held(_) if turn.has_canceled => ("Well timed: her step cancels a crest.", :gold)
    :held(height) => (describe_held(turn.move, height), :faint)
  }
}

fn ripple_name(height: Int) -> Text {
  if height > 0 { "A crest of {height}" } else { "A dip of {-height}" }
}

table describe_held(move: Move, height: Int) -> Str {
  :step         | _ => "Her step sends a dip toward each anchor."
  :wait         | 0 => "She stands and breathes."
  :wait         | _ => "She rides out a small ripple."
  :crouch       | 0 => "She crouches low."
  :crouch       | _ => "She crouches, and her knees soak up the ripple."
  :lean_back    | _ => "She leans back, and the dip slides by."
  :lean_forward | _ => "She leans into the crest, and it passes."
  :tighten      | _ => "She works the ratchet, and the line comes up a notch."
}
