// These tests type into the real view. A walk's frames, the ratchet and the logbook's page have
// files of their own.
import ./course { Course }
import ./helpers/keystrokes {
  down, escape, fall_until_night, falls, key_for, key_toward, left, rides, rig_east, right, up,
  walk_to_anvil,
}
import ./helpers/players { Player, next_spire }
import ./helpers/screens { top_row, words_in }
import ./helpers/typing { end_glide, keys_to_win, render, type_into, type_leg }
import ./line { Cell }
import ./route
import ./stage { Ink }

// Range 1, on a firm line east from the trailhead.
fn on_a_line() -> App {
  var app = App.new(1)
  _ = type_into(edit app, rig_east)
  app
}

fn App.walking(self) -> crossing.Crossing { (@day.walk else panic("she isn't on a line")).crossing }

// What stands on each spire, in the order of their numbers.
fn marks_on(map: Str) -> List<Text> {
  List.filled_by(12, spire => {
    row = map.lines()[2 + spire / 4 * 6].pad_end(80).char_list()
    "{row[10 + spire % 4 * 20]}"
  })
}

fn tallies_on(ending: Str) -> List<Text> { ending.lines()[11..=14].map(row => words_in(row)) }

// Plays a whole day by keys. Returns the screen of each book, and then the last screen.
fn play_by_keys(edit app: App, player: Player) -> List<Text> {
  var screens = List<Text>()
  while app.screen() is not :ending {
    keys: Text = match app.screen() {
      :map => key_toward(app.day.spire, next_spire(app.day)) + "\r"
      :line => key_for(player.choose_move(app.walking()))
      else => "\r"
    }

    screen = type_into(edit app, keys)
    if app.screen() is :book | :ending { screens.push(screen) }
  }

  screens
}

test "each key makes its move" {
  (keys, pose) = each((right, Move.step), (down, Move.crouch), (down + up, Move.wait))
  var app = on_a_line()
  _ = type_into(edit app, keys)
  expect app.walking().pose == :on_line(pose)
}

test "the ripples glide for a moment, and then a fall shows her below the line" {
  var app = on_a_line(), session = ui.Session.new((80, 24)), pictures = List<Text>()
  session.send_keys(right + "b")
  for _ in 0..8 {
    frame = render(edit session, edit app)
    pictures.push(frame.text())
    session.advance(frame_time)
  }

  expect pictures[0] != pictures[3] and not pictures[3].lines()[9].contains("┃")
  expect pictures[7].lines()[9].contains("┃") and session.next_timeout() is none
}

test "as she tightens, the ripples glide at their new speed" {
  (key, halfway) = each((up, 1.0), ("t", 2.0))
  var app = on_a_line()
  _ = type_into(edit app, right + key)
  for _ in 0..3 { app.advance_glide() }
  expect app.glide?.drift() == some(halfway)
}

test "a small terminal asks for room, and plays no turn" {
  var app = on_a_line()
  expect type_into(edit app, right, (79, 24)).contains("at least 80 by 24")
  expect app.walking().at == 0
}

test "the screen shows the ripples, and what each move would come to" {
  var app = on_a_line()
  lines = type_into(edit app, right + " ").lines()
  expect lines[12].trim() == "now → +1       -1"
  expect words_in(lines[22]) == "✓ +1 cancels ✓ 0 ✓ 0 ✗ 0 falls ✗ 0 falls"
  expect type_into(edit app, right).contains("her step cancels a crest")
}

test "a wait rides out a small ripple, and a crouch soaks it up" {
  (key, message, ripples) = each(
    (up, "She rides out a small ripple.", "now →    +1       -1"),
    (down, "She crouches, and her knees soak up the ripple.", "now →             -1"),
  )
  var app = App.new(1)
  rig_slack = right + "\r" + up + left + "\r"
  screen = type_into(edit app, rig_slack + right + up + up + key)
  expect top_row(screen).contains("08:30") and screen.contains(message)
  expect screen.lines()[12].trim() == ripples
}

test "the instructions don't promise a cancel for a +1 that's the sum of two ripples" {
  var app = App.new(1)
  tight_line_south = down + "\r" + right + right + down + down + right + "\r"
  _ = type_into(edit app, tight_line_south + right.repeat(6) + down + up)
  expect app.walking().next_line().cells[7] == Cell { onward: -1, homeward: 2 }

  expect not type_into(edit app, right).contains("her step cancels")
  expect app.walking().line.cells[7] == Cell { onward: -2, homeward: 1 }
  expect type_into(edit app, "?").contains("A step onto a lone crest of +1 cancels it.")
}

test "the map names only the spires that she has seen" {
  var app = App.new(1)
  screen = type_into(edit app, "")
  for id, spire in app.day.range.spires {
    expect screen.contains(spire.name) == [0, 4, 5, 8].has(id)
  }

  expect screen.contains("08:00") and screen.contains("11h 00m left")
}

test "the map gives the width and wind of the gap that she has picked" {
  set_time_limit(120s)
  var app = App.new(u32(each(0..3)))
  for leg in Course.new(app.seed).route {
    gap = app.day.range.gap(app.day.spire, leg.to)
    rows = type_into(edit app, key_toward(app.day.spire, leg.to)).lines()
    if not app.day.has_line(app.day.spire, leg.to) {
      expect rows[..20].any(row => row.contains(" {gap.width} {gap.wind.name}"))
      expect rows[20].contains("a gap of {gap.width} cells") and rows[20].contains(gap.wind.name)
    }

    type_leg(edit app, leg)
  }
}

test "the map marks her, the books that she knows of or has found, and the next to look for" {
  set_time_limit(120s)
  var app = App.new(u32(each(0..3))), stood_on: List<Int> = [4]
  books = app.day.range.books
  for leg in Course.new(app.seed).route {
    next_book = books.first_where(book => not stood_on.has(book)) else break
    map = type_into(edit app, "")
    expect map.contains("waits in the cairn on {app.day.range.spires[next_book].name}.")
    for spire, mark in marks_on(map) {
      is_in_sight = range.neighbors(spire).any(other => stood_on.has(other))
      expected = if spire == app.day.spire {
        "o"
      } else if not books.has(spire) {
        " "
      } else if stood_on.has(spire) {
        "✓"
      } else if is_in_sight or spire == next_book {
        "◆"
      } else {
        " "
      }

      expect mark == expected
    }

    type_leg(edit app, leg)
    stood_on.push(leg.to)
  }
}

test "an arrow picks a neighbor, if there's one that way" {
  (keys, spire) = each<(Text, Int?)>((up, 0), (right, 5), (down + left, 8), (left + "\r", none))
  var app = App.new(1)
  _ = type_into(edit app, keys)
  expect app.heading == spire and app.screen() is :map
}

test "x turns back to the map" {
  var app = on_a_line()
  expect type_into(edit app, right + "x").contains("Range 1") and app.day.spire == 4
}

test "the line is rigged with the anchors and tension that were chosen" {
  var app = App.new(1)
  screen = type_into(edit app, right + "\r" + right + down + right + down + left)
  (near, far) = (app.day.range.spires[4].anchors[1], app.day.range.spires[5].anchors[1])
  length = app.day.range.gap(4, 5).width + near.setback + far.setback
  minutes = near.minutes + far.minutes + 2
  expect screen.contains("{minutes} minutes to rig. The line has {length} cells")
  expect screen.contains("a ripple would throw her at step 2")

  _ = type_into(edit app, "\r")
  line = app.walking().line
  expect line.cells.size == length and line.tension is :slack and app.day.daylight == 660 - minutes
}

test "a plan says how many cells a gust catches, unless the air is still" {
  var app = App.new(1)
  expect type_into(edit app, up + "\r")
    .contains("44 minutes to rig. The line has 8 cells, and gusts catch 3 of them.")
  expect type_into(edit app, up + right)
    .contains("52 minutes to rig. The line has 8 cells, and gusts catch 2 of them.")
  expect type_into(edit app, right)
    .contains("26 minutes to rig. The line has 8 cells, and gusts catch 4 of them.")

  _ = type_into(edit app, escape)
  plan_east = type_into(edit app, right + "\r")
  expect plan_east.contains("44 minutes to rig") and not plan_east.contains("gust")
}

test "a plan shows the heights that she then meets, if the air is still" {
  var app = App.new(1)
  (near, far, tension) = (each(0..2), each(0..2), each(0..3))
  choices = [near, far, tension].map(presses => right.repeat(presses)).join(down)
  rows = type_into(edit app, right + "\r" + choices).lines()
  expect rows[2].contains("still air")

  _ = type_into(edit app, "\r")
  var met = List<Text>()
  loop {
    app.play(:step)
    match (app.last_turn else panic("she has just stepped")).outcome {
      :held(height) => met.push(if height == 0 { "·" } else { "+{height}" })
      :fell(height) => {
        met.push("{if height > 0 { "+" } else { "" }}{height}✗")
        expect rows[13].contains("would throw her at step {met.size}.")
        break
      }
      :arrived => {
        met.push("✓")
        expect rows[13].contains("would walk straight across")
        break
      }
    }
  }

  expect words_in(rows[12]) == met.join(" ")

  // The first is under the second cell, where her first step lands.
  anchor = rows[8].char_list().find_where(char => char == '●') else panic("no anchor")
  expect rows[12].char_list().find_where(char => char != ' ') == some(anchor + 5)
}

test "the top row shows the line's speed, and the time that rigging, a turn and a fall took" {
  var app = App.new(1)
  (keys, heading) = each(
    (left, "slack: 1 a turn 09:12 ━━━━━━━━━━─ 9h 48m left"),
    ("", "firm: 2 a turn 09:30 ━━━━━━━━━━─ 9h 30m left"),
    (right, "tight: 4 a turn 09:38 ━━━━━━━━━━─ 9h 22m left"),
  )
  screen = type_into(edit app, right + "\r" + up + keys + "\r b")
  expect top_row(screen) == "To Anvil, {heading} books 0/5"
}

test "a walked line is crossed by its pulley, with nothing to rig" {
  var app = on_a_line()
  while app.screen() is :line { app.play(Player.careful.choose_move(app.walking())) }
  app.close_book()
  daylight = app.day.daylight
  expect type_into(edit app, left).contains("is still up. The pulley takes 10 minutes.")

  _ = type_into(edit app, "\r")
  expect app.screen() is :map and app.day.spire == 4 and app.day.daylight == daylight - 10
}

test "Esc leaves a plan, at no cost" {
  var app = App.new(1)
  _ = type_into(edit app, right + "\r\x1b")
  expect app.screen() is :map and app.day.daylight == 660
}

test "a day that's played well shows five books and a good ending" {
  set_time_limit(120s)
  var app = App.new(2)
  screens = play_by_keys(edit app, :careful)
  expect screens.size == 6
  expect screens[0].contains("1931") and screens[0].contains("We left another on")
  expect screens[4].contains("sign below") and not screens[4].contains("another")
  expect screens[5].contains("Every summit book is found") and screens[5].contains("books 5/5")

  _ = type_into(edit app, "n")
  expect app.seed == 3 and app.day.range == App.new(3).day.range and app.screen() is :map
}

test "a range's route can be typed in, and wins" (seed: u32) {
  set_time_limit(120s)
  var app = App.new(seed)
  for leg in Course.new(seed).route { type_leg(edit app, leg) }
  expect type_into(edit app, "").contains("Every summit book is found")
}

test "a day of falls ends at dusk, and can be tried again" {
  var app = on_a_line()
  screen = type_into(edit app, fall_until_night)
  expect screen.contains("Night falls") and screen.contains("19:00") and app.day.falls == 14

  _ = type_into(edit app, "r")
  expect app.seed == 1 and app.day.daylight == 660 and app.day.falls == 0 and app.screen() is :map
}

test "if night falls as she rigs, the line has to wait" {
  var app = App.new(1)
  map = type_into(edit app, rig_east + falls(12) + "bx")
  expect app.screen() is :map and top_row(map).contains("18:51")

  screen = type_into(edit app, rig_east)
  expect screen.contains("Night falls.") and screen.contains("The line to Anvil will have to wait.")
  expect tallies_on(screen)
    == ["Summit books 0", "Lines walked 0", "Ripples canceled 0", "Falls 13"]
}

test "the daylight that's left turns from gold to red in its last hour and a half" {
  (count, time_left, ink) = each((51, "1h 37m left", Ink.gold), (52, "1h 27m left", Ink.bad))
  var app = App.new(1), session = ui.Session.new((80, 24))
  session.send_keys(rig_east + walk_to_anvil + "\r" + rides(count))
  runs = render(edit session, edit app).runs()[0]
  expect runs.first_where(run => run.text.contains(time_left))?.style.color == some(ink.color)
}

test "if night falls on a summit, she beds down there" {
  var app = App.new(1)
  screen = type_into(edit app, rig_east + walk_to_anvil + "\r" + rides(61))
  expect screen.contains("She beds down on Widow, under the stars.")
  expect tallies_on(screen) == ["Summit books 1", "Lines walked 1", "Ripples canceled 2", "Falls 0"]
}

test "the ending gives the day's tallies" {
  // She walks two lines, and then falls off a third until dusk.
  var app = App.new(2)
  legs = Course.new(2).route
  for leg in legs[..2] { type_leg(edit app, leg) }
  keys = key_toward(app.day.spire, legs[2].to) + "\r\r" + fall_until_night
  rows = tallies_on(type_into(edit app, keys))
  (canceled, fallen) = (app.day.ripples_canceled, app.day.falls)
  expect 2 < canceled < fallen  // No row could pass for another.
  expect rows
    == ["Summit books 1", "Lines walked 2", "Ripples canceled {canceled}", "Falls {fallen}"]
}

test "no keys break the game, or turn the clock back" (seed: u32, choices: List<u8>) {
  set_time_limit(120s)
  var app = App.new(seed), session = ui.Session.new((80, 24))
  _ = render(edit session, edit app)
  for choice in choices.first_items(60) {
    (seed_before, daylight, was_over) = (app.seed, app.day.daylight, app.day.is_over())
    was_asked = app.screen() is :question
    events = session.active_events()
    session.send_event(events[choice % events.size])
    _ = render(edit session, edit app)
    expect was_over or was_asked or app.seed != seed_before or app.day.daylight <= daylight
  }
}

test "? shows the instructions, where no key plays a turn" {
  var app = on_a_line()
  expect type_into(edit app, "?" + right + "b").contains("H I G H L I N E")
  expect type_into(edit app, "\r").contains("lean forward")
  expect app.walking().at == 0 and app.day.falls == 0
}

test "the ending says that a day is a new best, or else gives the best" {
  set_time_limit(120s)
  var app = App.new(1)
  expect type_into(edit app, rig_east + fall_until_night).contains("A new best")
  expect app.day.books_found.is_empty() and app.day.falls == 14

  one_book = "r" + rig_east + walk_to_anvil + "\r" + rides(61)
  expect type_into(edit app, one_book).contains("A new best")

  with_a_fall = "r" + rig_east + "b" + up + walk_to_anvil + "\r" + rides(57)
  for keys in [with_a_fall, one_book] {
    screen = type_into(edit app, keys)
    expect screen.contains("1 book, 0h 00m left, 0 falls") and not screen.contains("A new best")
  }

  expect app.logbook.row(1).days == 4
}

test "at each turn of a win, the day that's taken up from the logbook looks just the same" {
  set_time_limit(120s)
  var app = App.new(u32(each(1, 2)))
  for leg in Course.new(app.seed).route {
    type_leg(edit app, route.Leg { ..leg, moves: [] })
    for move in leg.moves {
      end_glide(edit app)
      expect draw(App.new(app.seed, app.logbook)).frame.text() == draw(app).frame.text()
      app.play(move)
    }

    app.close_book()
  }

  expect app.day.has_every_book() and App.new(app.seed, app.logbook).day.daylight == 660
}

test "a win with more daylight left is a new best, even with more falls" {
  set_time_limit(120s)
  var app = App.new(1)
  dawdle = (rig_east + "x").repeat(2)
  expect type_into(edit app, dawdle + keys_to_win(1) + "\r").contains("A new best")
  earlier = copy app.day

  expect type_into(edit app, "r" + rig_east + "bx" + keys_to_win(1) + "\r").contains("A new best")
  expect earlier.has_every_book() and app.day.has_every_book()
  expect app.day.daylight > earlier.daylight and app.day.falls > earlier.falls
}

test "every screen says Not saved after a failure, and hides nothing for it" {
  found = rig_east + walk_to_anvil
  night = rig_east + fall_until_night
  keys = each("?", "", right + "\r", rig_east, found, night, "l", found + "lg", found + "l1")
  var app = App.new(1)
  before = type_into(edit app, keys)
  app.note_save(has_worked: false)
  expect not before.contains("Not saved")
  expect type_into(edit app, "").replace(" Not saved", "").trim_end() == before.trim_end()
  expect type_into(edit app, "").contains("Not saved")
  expect type_into(edit app, "", (40, 10)).contains("Not saved")
}

test "Not saved stays on the screen when another day is opened" {
  var app = App.new(1)
  _ = type_into(edit app, rig_east + fall_until_night)
  app.note_save(has_worked: false)
  expect type_into(edit app, each("r", "n", "ln", "l\r")).contains("Not saved")
  expect app.screen() is :map
}
