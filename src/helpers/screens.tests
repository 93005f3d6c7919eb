// Reads the text of a screen.

// The words of a row, with one space between them.
pub fn words_in(row: Str) -> Text { row.words().list().join(" ") }

pub fn top_row(screen: Str) -> Text { words_in(screen.lines()[0]) }

// The rows of the logbook's list that are on the screen.
pub fn listed(screen: Str) -> List<Text> {
  screen.lines()[3..19].filter(row => row.contains("Range")).map(row => words_in(row))
}
