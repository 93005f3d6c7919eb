// The 80 by 24 cells that every screen is drawn on. A stage remembers each cell's background, so
// that text can be laid over scenery.
import extra/tui { Color, Frame, Style }

pub const columns = 80
pub const rows = 24

pub table Ink | color: Color {
  panel       | :rgb(16, 19, 28)
  highlight   | :rgb(58, 66, 92)
  text        | :rgb(226, 228, 235)
  faint       | :rgb(146, 148, 154)
  good        | :rgb(130, 224, 140)
  bad         | :rgb(255, 112, 104)
  gold        | :rgb(255, 214, 102)
  crest       | :rgb(255, 178, 96)
  dip         | :rgb(116, 200, 255)
  webbing     | :rgb(255, 236, 130)
  paper       | :rgb(232, 220, 190)
  pencil      | :rgb(58, 48, 42)
  rock        | :rgb(122, 106, 98)
  sunlit_rock | :rgb(178, 154, 130)
}

pub type Stage { pub readonly frame: Frame, backgrounds: List<Color> }

pub fn Stage.new() -> Stage {
  var stage = Stage {
    frame: Frame.new((columns, rows)),
    backgrounds: List.filled(columns * rows, Ink.panel.color),
  }

  for row in 0..rows { stage.fill(0, row, columns, Ink.panel.color) }
  stage
}

fn is_on_stage(column: Int, row: Int) -> Bool { 0 <= column < columns and 0 <= row < rows }

// Paints a run of blank cells.
pub fn Stage.fill(edit self, first_column: Int, row: Int, width: Int, background: Color) {
  for column in first_column..first_column + width {
    if not is_on_stage(column, row) { continue }
    @backgrounds[row * columns + column] = background
    @frame.put(column, row, " ", Style { background })
  }
}

// Writes over the backgrounds that are there. Every character has to be one cell wide.
pub fn Stage.write(
  edit self,
  first_column: Int,
  row: Int,
  text: Str,
  ink: Ink,
  bold: Bool = false,
) {
  for offset, char in text.char_list() {
    column = first_column + offset
    if not is_on_stage(column, row) { continue }
    background = @backgrounds[row * columns + column]
    @frame.put(column, row, "{char}", Style { color: ink.color, background, bold })
  }
}

pub fn Stage.center(edit self, middle: Int, row: Int, text: Str, ink: Ink, bold: Bool = false) {
  @write(middle - text.char_count() / 2, row, text, ink, bold)
}

// Lists keys and what they do along the bottom row, and then those that work on every screen.
pub fn Stage.list_keys(edit self, keys: [(Str, Str)]) {
  @write_keys(rows - 1, keys + [("l", "logbook"), ("?", "help"), ("q", "quit")])
}

pub fn Stage.write_keys(edit self, row: Int, keys: [(Str, Str)]) {
  var column = 1
  for (key, action) in keys {
    @write(column, row, key, :gold)
    column += key.char_count() + 1
    @write(column, row, action, :faint)
    column += action.char_count() + 2
  }
}
