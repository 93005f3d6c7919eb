// The map of the range, as far as she has seen it.
import ./expedition { Expedition, pulley_minutes }
import ./range { SpireId, neighbors, spire_count }
import ./rigging { Gap }
import ./stage { Ink, Stage }
import ./wind { Wind }

const column_pitch = 20
const row_pitch = 6
const advice_row = 20

// The column of a spire's tip, and the row above it, where she or a cairn stands.
fn place_of(spire: SpireId) -> (Int, Int) {
  (10 + spire % range.columns * column_pitch, 2 + spire / range.columns * row_pitch)
}

pub fn draw(edit on: Stage, day: Expedition, heading: SpireId?) {
  for spire in 0..spire_count {
    draw_spire(edit on, day, spire, is_picked: heading == some(spire))
    for other in neighbors(spire) {
      if other < spire or not day.has_seen(spire) or not day.has_seen(other) { continue }
      is_picked = heading is some(to) and (min(day.spire, to), max(day.spire, to)) == (spire, other)
      draw_gap(edit on, day, spire, other, is_picked)
    }
  }

  middle = stage.columns / 2
  on.center(middle, advice_row, describe_heading(day, heading), :text)
  if day.lead() is some(book) {
    name = day.range.spires[book].name
    on.center(middle, advice_row + 1, "A summit book waits in the cairn on {name}.", :gold)
  }
}

fn draw_spire(edit on: Stage, day: Expedition, spire: SpireId, is_picked: Bool) {
  (column, row) = place_of(spire)
  if day.has_seen(spire) {
    ink: Ink = if day.visited.has(spire) { :sunlit_rock } else { :rock }
    on.center(column, row + 1, "▗█▖", ink)
    on.center(column, row + 2, "▄███▄", ink)
  } else {
    on.center(column, row + 1, "░░░", :highlight)
    on.center(column, row + 2, "░░░░░░░", :highlight)
  }

  if spire == day.spire {
    on.center(column, row, `\o/`, :text, bold: true)
  } else if day.knows_of_book(spire) {
    on.center(column, row, "◆", :gold, bold: true)
  } else if day.books_found.has(spire) {
    on.center(column, row, "✓", :good)
  }

  name = day.range.spires[spire].name
  if is_picked {
    on.center(column, row + 3, "[{name}]", :good, bold: true)
  } else if day.has_seen(spire) or day.knows_of_book(spire) {
    on.center(column, row + 3, name, :text)
  }
}

table wind_ink(wind: Wind) -> Ink {
  :still or :light => :faint
  :fresh           => :dip
  :gale            => :bad
}

// `other` is east or south of `spire`.
fn draw_gap(edit on: Stage, day: Expedition, spire: SpireId, other: SpireId, is_picked: Bool) {
  (column, row) = place_of(spire)
  gap = day.range.gap(spire, other)
  has_line = day.has_line(spire, other)
  ink: Ink = if is_picked { :good } else if has_line { :webbing } else { :faint }
  label = if has_line { "" } else { "{gap.width} {gap.wind.name}" }
  if other == spire + 1 {
    on.write(column + 3, row + 1, (if has_line { "━" } else { "┄" }).repeat(column_pitch - 5), ink)
    on.center(column + column_pitch / 2, row + 2, label, wind_ink(gap.wind))
  } else {
    for below in 4..row_pitch {
      on.write(column, row + below, if has_line { "┃" } else { "┆" }, ink)
    }

    on.write(column + 2, row + 4, label, wind_ink(gap.wind))
  }
}

table wind_words(wind: Wind) -> Str {
  :still => "still air"
  :light => "a light wind"
  :fresh => "a fresh wind"
  :gale  => "a gale"
}

pub fn describe_gap(gap: Gap) -> Text { "a gap of {gap.width} cells in {wind_words(gap.wind)}" }

fn describe_heading(day: Expedition, heading: SpireId?) -> Text {
  to = heading else return "Pick a neighboring spire with the arrow keys."
  name = day.range.spires[to].name
  if day.has_line(day.spire, to) {
    "Her line to {name} is still up. The pulley takes {pulley_minutes} minutes."
  } else {
    "{name} is across {describe_gap(day.range.gap(day.spire, to))}."
  }
}
