// These tests type into the real view.
import extra/term_ui as ui
import ./app { App }
import ./helpers/keystrokes { down, escape, fall_until_night, rig_east, right, up, walk_to_anvil }
import ./helpers/screens { listed, top_row }
import ./helpers/typing { render, type_and_rest, type_into }
import ./logbook { play }

// Range 1, with the book on Anvil found and the logbook open.
fn after_one_book() -> App {
  var app = App.new(1)
  _ = type_into(edit app, rig_east + walk_to_anvil + "\rl")
  app
}

test "the logbook lists ranges last played first, and opens one where its day stood" {
  var app = App.new(1)
  expect top_row(type_into(edit app, rig_east + "ln")).starts_with("Range 2, on")
  expect app.day.daylight == 660
  expect listed(type_into(edit app, "l")) == ["› Range 1 0 days no best 08:44, 0 books"]

  _ = type_into(edit app, escape)
  rows = listed(type_into(edit app, rig_east + "l"))
  expect rows
    == ["› Range 2 0 days no best 08:36, 0 books", "Range 1 0 days no best 08:44, 0 books"]

  expect top_row(type_into(edit app, down + "\r")).starts_with("To Anvil, firm: 2 a turn 08:44")
  expect app.day.walk?.crossing.at == some(0)
  expect listed(type_into(edit app, "l")) == rows
  expect top_row(type_into(edit app, "n")).starts_with("Range 3, on")
  expect app.logbook.last_unfinished() == 2
}

test "l opens the logbook from any screen, and Esc goes back to it with nothing changed" {
  night = rig_east + fall_until_night
  keys = each("?", right, right + "\r" + right, rig_east, rig_east + walk_to_anvil, night)
  var app = App.new(1)
  before = type_and_rest(edit app, keys)
  rows = copy app.logbook.rows
  expect before.contains("l logbook")

  expect top_row(type_into(edit app, "l" + up + right + down + "bfxrl")).starts_with("Logbook")
  expect type_into(edit app, "?").contains("H I G H L I N E")
  expect top_row(type_into(edit app, each("?", "l", "\r"))).starts_with("Logbook")
  expect type_into(edit app, escape) == before and app.logbook.rows == rows
}

test "an empty logbook has no row to open" {
  var app = App.new(1)
  expect type_into(edit app, "?l" + down + up + "\rgy1").contains("It's empty")
  expect top_row(type_into(edit app, "n")).starts_with("Range 2, on")
}

test "n skips the ranges that have rows, at the ending too, and a finished range opens at dawn" {
  var app = App.new(2)
  _ = type_into(edit app, rig_east)
  app = App.new(1, app.logbook)
  _ = type_into(edit app, rig_east + fall_until_night + each("n", "ln"))
  expect app.seed == 3

  expect listed(type_into(edit app, "l"))[0]
    == "› Range 1 1 day 0 books, 0h 00m left, 14 falls none"
  _ = type_into(edit app, "\r")
  expect app.seed == 1 and app.day.daylight == 660 and app.screen() is :map
}

test "a long list scrolls to both ends, and its widest rows fit" {
  set_time_limit(120s)
  var kept = Logbook.new()
  for back in reverse 0..40 {
    _ = play(edit kept, u32(4294967295 - back), 5, 600, 14)
    _ = play(edit kept, u32(4294967295 - back), 4, 1)
  }

  var app = App.new(1, kept), chosen = 0
  _ = type_into(edit app, "l")
  for key in List.filled(42, down) + List.filled(42, up) {
    chosen = (chosen + if key == down { 1 } else { -1 }).clamp(0, 39)
    rows = listed(type_into(edit app, key))
    expect rows.size == 16
    expect rows.filter(row => row.starts_with("›"))
      == ["› Range {4294967295 - chosen} 1 day 5 books, 10h 00m left, 14 falls 18:59, 4 books"]
  }
}

test "a day that can't be replayed isn't opened, and can be given up" {
  var kept = Logbook.new()
  _ = play(edit kept, 2, 0, 600)
  var app = App.new(1, kept)
  expect type_into(edit app, "l\r").contains("That day is damaged") and app.seed == 1
  expect not type_into(edit app, down).contains("damaged")

  _ = type_into(edit app, "gy\r")
  expect app.seed == 2 and app.day.daylight == 660
}

test "g asks first, and any key but y only cancels" {
  var app = after_one_book()
  before = type_into(edit app, "")
  expect type_into(edit app, "g").contains("Give up the unfinished day in range 1?")

  key = each("x", "Y", "g", "n", "l", "?", "1", " ", "\r", "\t", "\x19", escape, down)
  expect type_into(edit app, key) == before
  expect type_into(edit app, "y") == before and app.day.books_found.size == 1
}

test "q quits at the question, and gives nothing up" {
  var app = after_one_book(), session = ui.Session.new((80, 24))
  session.send_keys("gq")
  _ = render(edit session, edit app)
  expect session.has_quit() and app.logbook.row(1).days == 0
}

test "a day that's given up is counted once, and leaves its range at a fresh morning" {
  var app = after_one_book()
  expect listed(type_into(edit app, "gy")) == ["› Range 1 1 day no best none"]
  expect not type_into(edit app, "g").contains("Give up the")
  expect listed(type_into(edit app, "y")) == ["› Range 1 1 day no best none"]

  var fresh = App.new(1)
  expect type_into(edit app, escape) == type_into(edit fresh, "")
}

test "giving up another range's day leaves the present day, and the order of the rows" {
  var app = after_one_book()
  rows = listed(type_into(edit app, "n" + rig_east + "l" + down + "gy"))
  expect rows == ["Range 2 0 days no best 08:36, 0 books", "› Range 1 1 day no best none"]
  expect top_row(type_into(edit app, escape)).contains("08:36") and app.screen() is :line
}

test "a part that she has found can be read again, with no margin note, even after giving up" {
  var app = after_one_book()
  list = type_into(edit app, each("", "gy"))
  entry = type_into(edit app, "1")
  expect entry.contains("9 August 1931") and entry.contains("Up by the north crack")
  expect not entry.contains("margin")
  expect type_into(edit app, each(escape, "\r", "l")) == list

  refusal = type_into(edit app, each("2", "12"))
  expect refusal.contains("has to find 2 books") and not refusal.contains("Ilse")
}

test "the story can be read as far as the most books of one day, and not of all days together" {
  var kept = Logbook.new()
  most = each(0..=5)
  for seed in [2, 3] { _ = play(edit kept, u32(seed), most, 0) }
  var app = App.new(1, kept)
  for index, year in ["1931", "1934", "1938", "1947", "1962"] {
    expect type_into(edit app, "l{index + 1}").contains(year) == (index < most)
  }
}
