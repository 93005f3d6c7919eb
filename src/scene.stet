// The picture of a crossing: the sky, the two spires, the line, the gusts and the highliner.
import math { pi }
import extra/tui { Color }
import ./crossing { Crossing, Pose }
import ./line { Line }
import ./stage { Ink, Stage }
import ./wind

pub const cell_columns = 3

const top_row = 1
const line_row = 8
const bottom_row = 11

// The line is drawn in braille, which has two dots across a character and four down.
const dots_across = 2
const dots_down = 4
const dots_per_height = 3.0
const braille_bits = [[0x01, 0x02, 0x04, 0x40], [0x08, 0x10, 0x20, 0x80]]

// The first of a cell's columns. The line is in the middle of the stage.
pub fn column_of(line: Line, cell: Int) -> Int {
  (stage.columns - line.cells.size * cell_columns) / 2 + cell * cell_columns
}

pub fn draw(edit on: Stage, crossing: Crossing) {
  draw_sky(edit on)
  draw_spires(edit on, crossing.line)
  draw_gusts(edit on, crossing)
  draw_line(edit on, crossing.line)
  draw_highliner(edit on, crossing)
}

data Rgb { red: Int, green: Int, blue: Int }

fn Rgb.toward(self, other: Rgb, part: Int, whole: Int) -> Rgb {
  Rgb {
    red: @red + (other.red - @red) * part / whole,
    green: @green + (other.green - @green) * part / whole,
    blue: @blue + (other.blue - @blue) * part / whole,
  }
}

fn Rgb.color(self) -> Color { :rgb(u8(@red), u8(@green), u8(@blue)) }

fn draw_sky(edit on: Stage) {
  zenith = Rgb { red: 22, green: 52, blue: 108 }
  horizon = Rgb { red: 70, green: 118, blue: 168 }
  for row in top_row..=bottom_row {
    sky = zenith.toward(horizon, row - top_row, bottom_row - top_row)
    on.fill(0, row, stage.columns, sky.color())
  }
}

// How far each row of a spire reaches past its anchor, from two rows above the line down.
const spire_reach = [-3, -1, 0, 0, 1, 2]

fn draw_spires(edit on: Stage, line: Line) {
  near = column_of(line, 0)
  far = column_of(line, line.cells.size)
  for index, reach in spire_reach {
    row = line_row - 2 + index
    width = 3 + 2 * index
    for (left, is_near) in [(near + reach - width, true), (far - reach, false)] {
      on.fill(left, row, width, Ink.rock.color)
      on.fill(left, row, width / 2 + if is_near { 1 } else { 0 }, Ink.sunlit_rock.color)
    }
  }

  on.write(near - 1, line_row, "●", :webbing)
  on.write(far, line_row, "●", :webbing)
}

// A gust sinks a row each turn, with the number of turns until it lands in its middle.
fn draw_gusts(edit on: Stage, crossing: Crossing) {
  for index, sighted in crossing.sky.in_sight {
    gust = sighted else continue
    first = column_of(crossing.line, max(gust.first_cell, 0))
    end = column_of(crossing.line, min(gust.first_cell + gust.width, crossing.line.cells.size))
    row = top_row + wind.turns_in_sight - 1 - index
    ink: Ink = if gust.lift > 0 { :crest } else { :dip }
    on.write(first, row, gust_arrow(gust.lift).repeat(end - first), ink, bold: index == 0)
    on.write((first + end) / 2, row, "{index + 1}", :text, bold: true)
  }
}

table gust_arrow(lift: Int) -> Str {
  1    => "↑"
  -1   => "↓"
  2    => "⇈"
  else => "⇊"
}

// Beyond an anchor, the line is its own upside-down mirror image, which pins the curve there.
fn mirrored_height(line: Line, cell: Int) -> Int {
  size = line.cells.size
  if cell < 0 { return -line.cells[-1 - cell].height() }
  if cell >= size { -line.cells[2 * size - 1 - cell].height() } else { line.cells[cell].height() }
}

// The height of a smooth curve through the middles of the cells, which are at whole positions.
fn curve(line: Line, position: F64) -> F64 {
  cell = position.floor().to_int() else panic("the position is on the line")
  blend = (1.0 - ((position - F64(cell)) * pi).cos()) / 2.0
  F64(mirrored_height(line, cell)) * (1.0 - blend) + F64(mirrored_height(line, cell + 1)) * blend
}

// The row of dots for a position on the line. A wave that's too large for the picture is cut off.
fn dot_row(line: Line, position: F64) -> Int {
  level = F64(line_row * dots_down + 1) - curve(line, position) * dots_per_height
  level.round().to_int_clamped((top_row + 3) * dots_down, (bottom_row + 1) * dots_down - 1)
}

fn draw_line(edit on: Stage, line: Line) {
  dots_per_cell = cell_columns * dots_across
  var glyphs = Map<(Int, Int), Int>(), previous = dot_row(line, -0.5)
  for x in 0..line.cells.size * dots_per_cell {
    y = dot_row(line, (F64(x) + 0.5) / F64(dots_per_cell) - 0.5)

    // A steep stretch needs the dots between this one and the last.
    joined = previous + (y - previous).sign()
    for dot in min(y, joined)..=max(y, joined) {
      edit bits = glyphs.get_or_insert((x / dots_across, dot / dots_down), 0)
      bits |= braille_bits[x % dots_across][dot % dots_down]
    }

    previous = y
  }

  for (column, row), bits in glyphs {
    glyph = Char.of(u32(0x2800 + bits)) else panic("every braille pattern is a character")
    on.write(column_of(line, 0) + column, row, "{glyph}", :webbing, bold: true)
  }
}

table figure(pose: Pose) -> [Str; 3] {
  :on_line(:step)         => [`_o_`, ` | `, `/ >`]
  :on_line(:wait)         => [`\o/`, ` | `, ` ║ `]
  :on_line(:crouch)       => [`   `, `_o_`, `<_>`]
  :on_line(:lean_back)    => [`o_ `, ` \ `, ` /|`]
  :on_line(:lean_forward) => [` _o`, ` / `, `|\ `]
  :hanging                => [` ┃ `, `\o/`, `/ \`]
}

fn draw_highliner(edit on: Stage, crossing: Crossing) {
  underfoot = dot_row(crossing.line, F64(crossing.at)) / dots_down
  first_row = if crossing.pose is :hanging { underfoot + 1 } else { underfoot - 3 }
  for row, text in figure(crossing.pose) {
    for offset, char in text.char_list() {
      if char == ' ' { continue }
      column = column_of(crossing.line, crossing.at) + offset
      on.write(column, first_row + row, "{char}", :text, bold: true)
    }
  }
}
