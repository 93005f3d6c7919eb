// The picture of a crossing: the sky, the two spires, the line, the gusts and the highliner.
import math { pi }
import extra/tui { Color }
import ./crossing { Crossing, Pose }
import ./line { Cell, Line, Tension }
import ./stage { Ink, Stage }
import ./wind

pub const cell_columns = 3

const top_row = 1
const line_row = 8
const bottom_row = 11

// The line is drawn in braille, which has two dots across a character and four down.
const dots_across = 2
const dots_down = 4
const dots_per_height = 3.0
const braille_bits = [[0x01, 0x02, 0x04, 0x40], [0x08, 0x10, 0x20, 0x80]]

// The first of a cell's columns. The line is in the middle of the stage.
pub fn column_of(line: Line, cell: Int) -> Int {
  (stage.columns - line.cells.size * cell_columns) / 2 + cell * cell_columns
}

// Draws all but the gusts. Between turns, `drift` is how many cells the ripples have run since
// `crossing`.
pub fn draw(edit on: Stage, crossing: Crossing, daylight: Int, drift: F64 = 0.0) {
  draw_sky(edit on, daylight)
  draw_spires(edit on, crossing.line)
  draw_line(edit on, crossing.line, drift)
  draw_highliner(edit on, crossing, drift)
}

data Rgb { red: Int, green: Int, blue: Int }

fn Rgb.toward(self, other: Rgb, part: Int, whole: Int) -> Rgb {
  Rgb {
    red: @red + (other.red - @red) * part / whole,
    green: @green + (other.green - @green) * part / whole,
    blue: @blue + (other.blue - @blue) * part / whole,
  }
}

fn Rgb.color(self) -> Color { :rgb(u8(@red), u8(@green), u8(@blue)) }

// The sky turns to sunset over the last of the daylight.
const sunset_minutes = 240

fn draw_sky(edit on: Stage, daylight: Int) {
  dusk = max(sunset_minutes - daylight, 0)
  zenith = Rgb { red: 22, green: 52, blue: 108 }.toward(
    Rgb { red: 24, green: 16, blue: 56 },
    dusk,
    sunset_minutes,
  )
  horizon = Rgb { red: 70, green: 118, blue: 168 }.toward(
    Rgb { red: 168, green: 78, blue: 72 },
    dusk,
    sunset_minutes,
  )
  for row in top_row..=bottom_row {
    sky = zenith.toward(horizon, row - top_row, bottom_row - top_row)
    on.fill(0, row, stage.columns, sky.color())
    for column in 0..stage.columns {
      if bottom_row - row < ridge_rows(column) {
        on.fill(column, row, 1, sky.toward(zenith, 2, 5).color())
      }
    }
  }
}

// The height of the far mountains, which is two zigzags added together.
fn ridge_rows(column: Int) -> Int {
  ((column % 26 - 13).abs() + ((column + 5) % 14 - 7).abs()) / 5
}

// How far each row of a spire reaches past its anchor, from two rows above the line down.
const spire_reach = [-3, -1, 0, 0, 1, 2]

fn draw_spires(edit on: Stage, line: Line) {
  near = column_of(line, 0)
  far = column_of(line, line.cells.size)
  for index, reach in spire_reach {
    row = line_row - 2 + index
    width = 3 + 2 * index
    for (left, is_near) in [(near + reach - width, true), (far - reach, false)] {
      on.fill(left, row, width, Ink.rock.color)
      on.fill(left, row, width / 2 + if is_near { 1 } else { 0 }, Ink.sunlit_rock.color)
    }
  }

  on.write(near - 1, line_row, "●", :webbing)
  on.write(far, line_row, "●", :webbing)
}

// A gust sinks a row each turn, with the number of turns until it lands in its middle.
pub fn draw_gusts(edit on: Stage, crossing: Crossing) {
  for index, sighted in crossing.sky.in_sight {
    gust = sighted else continue
    first = column_of(crossing.line, max(gust.first_cell, 0))
    end = column_of(crossing.line, min(gust.first_cell + gust.width, crossing.line.cells.size))
    row = top_row + wind.turns_in_sight - 1 - index
    ink: Ink = if gust.lift > 0 { :crest } else { :dip }
    on.write(first, row, gust_arrow(gust.lift).repeat(end - first), ink, bold: index == 0)
    on.write((first + end) / 2, row, "{index + 1}", :text, bold: true)
  }
}

table gust_arrow(lift: Int) -> Str {
  1    => "↑"
  -1   => "↓"
  2    => "⇈"
  else => "⇊"
}

// Beyond an anchor, the line is its own upside-down mirror image. That pins the curve at the
// anchor, and brings each ripple back flipped.
fn mirrored_cell(line: Line, at: Int) -> Cell {
  size = line.cells.size
  folded = at.floor_mod(2 * size)
  if folded < size { return line.cells[folded] }
  image = line.cells[2 * size - 1 - folded]
  Cell { onward: -image.homeward, homeward: -image.onward }
}

// A smooth curve through the middles of the cells, which are at whole positions.
fn curve(line: Line, position: F64, ripple: fn(Cell) -> Int) -> F64 {
  at = position.floor().to_int() else panic("the position is near the line")
  blend = (1.0 - ((position - F64(at)) * pi).cos()) / 2.0
  F64(ripple(mirrored_cell(line, at))) * (1.0 - blend)
    + F64(ripple(mirrored_cell(line, at + 1))) * blend
}

fn drawn_height(line: Line, position: F64, drift: F64) -> F64 {
  curve(line, position - drift, cell => cell.onward)
    + curve(line, position + drift, cell => cell.homeward)
}

// The row of dots for a position on the line. A wave that's too large for the picture is cut off.
fn dot_row(line: Line, position: F64, drift: F64) -> Int {
  level = F64(line_row * dots_down + 1) - drawn_height(line, position, drift) * dots_per_height
  level.round().to_int_clamped((top_row + 3) * dots_down, (bottom_row + 1) * dots_down - 1)
}

fn draw_line(edit on: Stage, line: Line, drift: F64) {
  dots_per_cell = cell_columns * dots_across
  var glyphs = Map<(Int, Int), Int>(), previous = dot_row(line, -0.5, drift)
  for x in 0..line.cells.size * dots_per_cell {
    y = dot_row(line, (F64(x) + 0.5) / F64(dots_per_cell) - 0.5, drift)

    // A steep stretch needs the dots between this one and the last.
    joined = previous + (y - previous).sign()
    for dot in min(y, joined)..=max(y, joined) {
      edit bits = glyphs.get_or_insert((x / dots_across, dot / dots_down), 0)
      bits |= braille_bits[x % dots_across][dot % dots_down]
    }

    previous = y
  }

  for (column, row), bits in glyphs {
    glyph = Char.of(u32(0x2800 + bits)) else panic("every braille pattern is a character")
    on.write(column_of(line, 0) + column, row, "{glyph}", :webbing, bold: true)
  }
}

table figure(pose: Pose) -> [Str; 3] {
  :on_line(:step)            => [`_o_`, ` | `, `/ >`]
  :on_line(:wait | :tighten) => [`\o/`, ` | `, ` ║ `]
  :on_line(:crouch)          => [`   `, `_o_`, `<_>`]
  :on_line(:lean_back)       => [`o_ `, ` \ `, ` /|`]
  :on_line(:lean_forward)    => [` _o`, ` / `, `|\ `]
  :hanging                   => [` ┃ `, `\o/`, `/ \`]
}

fn draw_highliner(edit on: Stage, crossing: Crossing, drift: F64) {
  underfoot = dot_row(crossing.line, F64(crossing.at), drift) / dots_down
  first_row = if crossing.pose is :hanging { underfoot + 1 } else { underfoot - 3 }
  for row, text in figure(crossing.pose) {
    for offset, char in text.char_list() {
      if char == ' ' { continue }
      column = column_of(crossing.line, crossing.at) + offset
      on.write(column, first_row + row, "{char}", :text, bold: true)
    }
  }
}

test "the picture's ripples drift to just where the rules put them" (tension: Tension, at: u8) {
  var before = Line.still(9, tension)
  before.push(Int(at) % 9, -1)
  var after = copy before
  after.travel()
  for index, cell in after.cells {
    expect drawn_height(before, F64(index), F64(tension.speed)) == F64(cell.height())
  }
}
