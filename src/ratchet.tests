// Tightening the line, as the player sees it. These tests type into the real view, in range 1.
import ./app { App }
import ./helpers/keystrokes {
  down, fall_until_night, falls, left, rig_east, right, up, walk_to_anvil,
}
import ./helpers/screens { listed, top_row, words_in }
import ./helpers/typing { type_and_rest, type_into }

fn lists_key(screen: Str) -> Bool { screen.contains("t tighten (20 min)") }

fn expect_no_use_for_t(edit app: App) {
  (before, logbook) = (type_and_rest(edit app, ""), copy app.logbook)
  expect type_into(edit app, "t") == before and app.glide is none and app.logbook == logbook
  expect not lists_key(before)
}

test "t makes a firm line tight in 20 minutes, and the next rig is firm again" {
  var app = App.new(1)
  expect lists_key(type_and_rest(edit app, rig_east))

  screen = type_and_rest(edit app, "t")
  expect top_row(screen).contains("tight: 4 a turn 09:04") and screen.contains(`\o/`)
  expect app.day.walk?.crossing.at == some(0)
  expect screen.lines()[12..=14].map(row => words_in(row))
    == ["now →", "now ←", "next · · · · · · · ·"]

  expect_no_use_for_t(edit app)
  expect top_row(type_and_rest(edit app, "x" + rig_east)).contains("firm: 2 a turn 09:58")
}

test "a slack line takes two notches" {
  var app = App.new(1)
  rig_slack = right + "\r" + down + down + left + "\r"
  expect top_row(type_and_rest(edit app, rig_slack)).contains("slack: 1 a turn 08:26")
  expect top_row(type_and_rest(edit app, "t")).contains("firm: 2 a turn 08:46")
  expect top_row(type_and_rest(edit app, "t")).contains("tight: 4 a turn 09:06")
}

test "a step's ripples run on at the new speed, from where they were" {
  var app = App.new(1)
  screen = type_and_rest(edit app, rig_east + right + "t")
  expect top_row(screen).contains("09:05") and app.day.walk?.crossing.at == some(1)
  expect screen.lines()[12..=14].map(row => row.trim())
    == ["now →       +1       -1", "now ←", "next  ·  ·  ·  ·  ·  · +2  ·"]
}

test "tightening gets her up from a crouch" {
  var app = App.new(1)
  expect top_row(type_and_rest(edit app, rig_east + down + "t")).contains("09:05")
  expect top_row(type_and_rest(edit app, right)).contains("09:06")
    and app.day.walk?.crossing.at == some(1)
}

test "she can't tighten from the leash, until she has climbed back" {
  var app = App.new(1)
  expect top_row(type_and_rest(edit app, rig_east + "b")).contains("firm: 2 a turn 09:29")
  expect_no_use_for_t(edit app)
  expect top_row(type_and_rest(edit app, up + "t")).contains("tight: 4 a turn 09:50")
}

test "after tightening, the sky is that of a line that was rigged tight" {
  var app = App.new(1), rigged_tight = App.new(1)
  screen = type_and_rest(edit app, up + "\r\rt" + up + up)
  sky = screen.lines()[1..=4]
  expect top_row(screen).contains("09:06")

  // The first cell's columns begin at 28, and each cell has three.
  expect sky == [" ".repeat(34) + "↓↓↓4↓↓", " ".repeat(28) + "↑3↑", "", ""]
  expect sky
    == type_and_rest(edit rigged_tight, up + "\r" + up + right + "\r" + up.repeat(3)).lines()[1..=4]
}

test "tightening can be begun in the last light, and ends the day" {
  var app = App.new(1)
  expect top_row(type_and_rest(edit app, rig_east + falls(13))).contains("18:42")
  screen = type_and_rest(edit app, "t")
  expect screen.contains("Night falls") and words_in(screen.lines()[14]) == "Falls 13"
  expect listed(type_and_rest(edit app, "l"))
    == ["› Range 1 1 day 0 books, 0h 00m left, 13 falls none"]
}

test "t has no use on other screens, even with a line behind them" {
  (found, night) = (rig_east + walk_to_anvil, rig_east + fall_until_night)
  keys = each("", right + "\r", rig_east + "?", rig_east + "l", found, found + "l1", night)
  var app = App.new(1)
  _ = type_into(edit app, keys)
  expect_no_use_for_t(edit app)
}

test "at the question about giving up, t cancels like any other key, and tightens nothing" {
  var app = App.new(1)
  _ = type_into(edit app, rig_east + "lgt")
  expect app.screen() is :logbook and app.day.daylight == 660 - 44
  expect app.logbook.row(1).days == 0
}

test "the instructions give the key and its cost, and still fit above their own keys" {
  var app = App.new(1)
  rows = type_into(edit app, "?").lines().map(row => words_in(row))
  expect rows.has("Ratchet Press t to tighten the line a notch. That turn takes 20 minutes.")
  expect rows[22].ends_with("Press l to open it.") and rows[23].starts_with("Enter play")
}
