// The screens that are only read: the instructions, a summit book, and the end of the day.
import ./expedition { Expedition, fall_minutes, tighten_minutes }
import ./wind { turns_in_sight }
import ./header
import ./logbook { Score }
import ./range { book_count }
import ./stage { Ink, Stage }

data Entry { signature: Text, lines: List<Text> }

// The story is told in order, whichever summits the books are found on.
const entries: [Entry; book_count] = [
  Entry {
    signature: "Ilse Varga and Tomas Rehn, 9 August 1931",
    lines: [
      "Up by the north crack, in hemp and felt soles. Tomas says",
      "the next spire is near enough to spit on, and yet it will",
      "cost us two days, down and up. If only one could walk there.",
    ],
  },
  Entry {
    signature: "Ilse Varga, 2 July 1934",
    lines: [
      "We threw a rope across, to haul the packs. I plucked it,",
      "and watched the shiver run to the far side and come home",
      "upside down. Did it until dark. Tomas cooked.",
    ],
  },
  Entry {
    signature: "Tomas Rehn, 17 September 1938",
    lines: [
      "She took three steps on the hauling rope today, tied to me",
      "and to everything else that I could find. She says that the",
      "trick is to tread on your own echo. I could not watch.",
    ],
  },
  Entry {
    signature: "Ilse Varga, 30 June 1947",
    lines: [
      "Alone this year. The tin has kept the rain out, and his",
      "name is still in it. The wind came over the ridge just as",
      "it used to, and I saw it coming, and I waited.",
    ],
  },
  Entry {
    signature: "Ilse Varga, 11 August 1962",
    lines: [
      "My last summit. I never did get across. Someone will, with",
      "a better rope, and I have left the next line blank for her.",
      "If you came here through the air: sign below.",
    ],
  },
]

const middle = stage.columns / 2

pub fn draw_help(edit on: Stage) {
  on.center(middle, 0, "W A V E S   I N   T H E   H I G H L I N E", :gold, bold: true)
  on.center(middle, 1, "●⠤⠤⠤⠤⠔⠊⠑⠢⠤⠤⠤⠢⢄⡠⠔⠤⠤⠤⠤⠤⠤⠔⠊⠑⠢⠤⠤⠤⠢⢄⡠⠔⠤⠤⠤⠤●", :webbing)
  topics: List<(Text, List<Text>)> = [
    (
      "Explore",
      [
        "Find the range's {book_count} summit books (◆) before dark. Pick a spire,",
        "choose anchors and tension, and walk the line.",
      ],
    ),
    (
      "Ripples",
      [
        "Each step sends a dip (-1) toward both anchors, where it flips",
        "to a crest (+1) and returns. Ripples add up where they meet.",
      ],
    ),
    (
      "Stances",
      [
        "Each move holds only some heights of the line under her. Any",
        "other throws her onto the leash, which costs {fall_minutes} minutes.",
      ],
    ),
    (
      "Timing",
      [
        "A step onto a lone crest of +1 cancels it. A crouch soaks up",
        "ripples under her, but she can't step straight out of one.",
      ],
    ),
    (
      "Gusts",
      [
        "Arrows in the sky count down from {turns_in_sight}, then add crests (↑) or",
        "dips (↓). A tighter line catches less of them.",
      ],
    ),
    (
      "Plan",
      [
        "The rows under the line give its height in the next {turns_in_sight} turns,",
        "apart from what she has yet to add. A turn takes a minute.",
      ],
    ),
    (
      "Ratchet",
      ["Press t to tighten the line a notch. That turn takes {tighten_minutes} minutes."],
    ),
    ("Logbook", ["It keeps each day as she goes, and her best. Press l to open it."]),
  ]
  var row = 2
  for (title, lines) in topics {
    on.write(4, row, title, :gold)
    for below, line in lines { on.write(14, row + below, line, :text) }
    row += lines.size + 1
  }
}

// One part of the story, counted from 1.
pub fn draw_entry(edit on: Stage, part: Int, title: Str) {
  entry = entries[part - 1]
  for row in 5..=16 { on.fill(6, row, 68, Ink.paper.color) }
  on.center(middle, 6, title, :pencil, bold: true)
  on.center(middle, 7, "─".repeat(62), :sunlit_rock)
  for index, line in entry.lines { on.write(10, 9 + index, line, :pencil) }
  on.write(70 - entry.signature.char_count(), 13, entry.signature, :pencil)
}

// The book that she has just found.
pub fn draw_book(edit on: Stage, day: Expedition) {
  on.center(middle, 3, "Under the cairn is a rusted tin, and in the tin is a book.", :faint)
  draw_entry(edit on, day.books_found.size, "Summit book of {day.range.spires[day.spire].name}")

  if day.lead() is some(book) {
    on.write(
      10,
      15,
      "In the margin: \"We left another on {day.range.spires[book].name}.\"",
      :pencil,
    )
  } else {
    on.center(middle, 18, "She sharpens the pencil, and signs.", :gold)
  }
}

pub fn draw_ending(edit on: Stage, day: Expedition) {
  (headline, detail) = if day.has_every_book() {
    ("Every summit book is found.", "She has {header.duration(day.daylight)} of daylight to spare.")
  } else if day.walk is some(walk) {
    ("Night falls.", "The line to {day.range.spires[walk.to].name} will have to wait.")
  } else {
    ("Night falls.", "She beds down on {day.range.spires[day.spire].name}, under the stars.")
  }

  on.center(middle, 5, headline, :gold, bold: true)
  on.center(middle, 6, detail, :text)

  found = day.books_found.size
  on.center(middle + 1, 9, "◆ ".repeat(found) + "◇ ".repeat(book_count - found), :gold)
  tallies = [
    ("Summit books", found),
    ("Lines walked", day.lines.size),
    ("Ripples canceled", day.ripples_canceled),
    ("Falls", day.falls),
  ]
  for index, (title, count) in tallies {
    on.center(middle, 11 + index, title.pad_end(18) + "{count}".pad_start(4), :text)
  }
}

// How the day that has just ended stands against the range's others.
pub fn draw_best(edit on: Stage, best: Score, is_new: Bool) {
  if is_new {
    on.center(middle, 17, "A new best", :good, bold: true)
  } else {
    on.center(middle, 17, "Her best day here: {describe_score(best)}", :faint)
  }
}

pub fn describe_score(score: Score) -> Text {
  (books, falls) = (score.books.with_noun("book", "books"), score.falls.with_noun("fall", "falls"))
  "{books}, {header.duration(score.daylight)} left, {falls}"
}
