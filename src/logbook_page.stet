// Draws the logbook's list of ranges.
import ./browser { Browser, Notice }
import ./header
import ./logbook { Logbook, Row }
import ./pages
import ./stage { Ink, Stage }

const heading_row = 2
const rows_in_sight = 16
const notice_row = 20
const cell_columns = [3, 20, 32, 65]

pub fn draw(edit on: Stage, logbook: Logbook, browser: Browser) {
  on.write(1, 0, "Logbook", :text, bold: true)
  list_keys(edit on, browser)
  count = logbook.rows.size
  if count == 0 {
    on.center(
      stage.columns / 2,
      10,
      "It's empty. A day begins when she first spends daylight.",
      :faint,
    )
    return
  }

  position = "{browser.chosen + 1} of {count}"
  on.write(stage.columns - 1 - position.size, 0, position, :faint)
  write_cells(edit on, heading_row, ["Last played", "Days", "Best day", "Unfinished day"], :gold)

  // The chosen row stays in the middle, as far as the ends of the list allow.
  first = (browser.chosen - rows_in_sight / 2).clamp(0, max(count - rows_in_sight, 0))
  for place in first..min(first + rows_in_sight, count) {
    row = heading_row + 1 + place - first
    if place == browser.chosen {
      on.fill(0, row, stage.columns, Ink.highlight.color)
      on.write(1, row, "›", :gold, bold: true)
    }

    seed = logbook.range_at(place)
    write_cells(edit on, row, cells_of(seed, logbook.row(seed)), :text)
  }

  if browser.notice is some(notice) {
    on.center(
      stage.columns / 2,
      notice_row,
      describe(notice, logbook.range_at(browser.chosen)),
      :gold,
      bold: true,
    )
  }
}

fn list_keys(edit on: Stage, browser: Browser) {
  (upper, lower) = (stage.rows - 2, stage.rows - 1)
  if browser.notice is some(:question) {
    on.write_keys(lower, [("y", "give it up"), ("q", "quit"), ("any other key", "keep it")])
    return
  }

  on.write_keys(upper, [
    ("↑↓", "choose"),
    ("Enter", "open"),
    ("g", "give up"),
    ("n", "a new range"),
  ])
  on.write_keys(lower, [("1-5", "read the story"), ("Esc", "back"), ("?", "help"), ("q", "quit")])
}

fn cells_of(seed: u32, row: Row) -> [Text; 4] {
  best = if row.best is some(score) { pages.describe_score(score) } else { "no best" }
  unfinished = if row.unfinished is some(day) {
    "{header.clock(day.so_far.daylight)}, {day.so_far.books.with_noun("book", "books")}"
  } else {
    "none"
  }

  ["Range {seed}", row.days.with_noun("day", "days"), best, unfinished]
}

fn write_cells(edit on: Stage, row: Int, cells: [Text; 4], ink: Ink) {
  for index, cell in cells { on.write(cell_columns[index], row, cell, ink) }
}

fn describe(notice: Notice, seed: u32) -> Text {
  match notice {
    :question => "Give up the unfinished day in range {seed}?"
    :not_found(part) =>
      "To read part {part}, she has to find {part.with_noun("book", "books")} in one day."
    :unplayable => "That day is damaged, and can't be taken up."
  }
}
