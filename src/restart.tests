// These tests run the real main on a simulated machine, and stop it and start it again.
import codec
import server/scenarios {
  HostProcess, becomes_true, power_loss, read_file_bytes, set_disk_fault, write_file,
}
import ./helpers/keystrokes { down, falls, rig_east, right, up }
import ./helpers/machine {
  at_home, first_game, kill, on_a_machine, press, quit, refusal, screen, start,
}
import ./helpers/screens { listed, top_row, words_in }
import ./helpers/typing { keys_to_win }

fn gust_in(shown: Str, turns: Int, arrow: Str) -> Bool {
  row = shown.lines()[5 - turns]
  row.contains(arrow) and row.contains("{turns}")
}

fn start_from(base64: Str) -> HostProcess {
  write_file("log", codec.from_base64(base64.replace("\n", "")) else panic("it's base64"))
  start("--logbook log")
}

test "README.md's way to a first summit book goes as it says" with scenarios {
  on_a_machine(() => {
    game = start("--seed 1 --no-logbook")
    expect top_row(press(game, "\r")).starts_with("Range 1, on Widow 08:00")
    expect press(game, right + "\r").contains("a ripple would throw her at step 7")
    expect top_row(press(game, "\r")).contains("08:44")
    expect press(game, right.repeat(6)).lines()[22].trim().starts_with("✗ +2 falls")
    book = press(game, up + right + right)
    expect top_row(book).contains("08:53") and book.contains("Summit book of Anvil")
  })
}

test "a day goes on after q, and a kill doesn't undo a fall" with scenarios {
  on_a_machine(() => {
    first = first_game()
    before = press(first, rig_east + right.repeat(3))
    quit(first)

    second = start()
    expect screen(second) == before
    expect before.contains("To Anvil") and before.contains("08:47")
    expect words_in(before.lines()[14]) == "next · · · · +1 -1 -1 -1"
    expect before.contains("✓ +1 cancels")

    second.type_text("b")
    expect becomes_true(1s, () => screen(second).contains("09:32"))
    kill(second)
    hanging = screen(start())
    expect hanging.contains("09:32") and hanging.contains("climb back")
  })
}

test "after Ctrl-C, the gusts come just as in a game that never stopped" with scenarios {
  on_a_machine(() => {
    (stopped, unbroken) = (first_game(), first_game("--no-logbook"))
    for game in [stopped, unbroken] { _ = press(game, up + "\r\r" + up.repeat(3)) }
    stopped.type_text("\x03")
    expect stopped.wait_for_exit(1s) == 130

    resumed = start("--seed 1")
    at_first = screen(resumed)
    expect at_first == screen(unbroken) and at_first.contains("08:47")
    expect gust_in(at_first, 3, "↑") and gust_in(at_first, 4, "↓")

    later = press(resumed, up + up)
    expect later == press(unbroken, up + up) and later.contains("08:49")
    expect gust_in(later, 2, "↓") and gust_in(later, 4, "↓")

    thrown = press(resumed, up)
    expect thrown == press(unbroken, up) and thrown.contains("09:34")
    expect thrown.contains("A crest of 2 throws her")
  })
}

test "with no seed, it opens the unfinished day that was last played, not the last opened"
    with scenarios {
  on_a_machine(() => {
    first = first_game()
    expect press(first, rig_east + "ln" + rig_east + "l" + down + "\rln").contains("Range 3, on")
    quit(first)

    second = start()
    expect screen(second).contains("08:36")
    expect listed(press(second, "l"))[0].starts_with("› Range 2 ")
    _ = press(second, "gy")
    kill(second)
    expect screen(start()).contains("08:44")
  })
}

test "a win is entered while its last book is still open, and only once" with scenarios {
  set_time_limit(120s)
  on_a_machine(() => {
    first = first_game()
    first.type_text(keys_to_win(1))

    // That's over a hundred saves, and simulated syncs take time too.
    expect becomes_true(10s, () => screen(first).contains("sign below"))
    quit(first)

    second = start()
    expect screen(second).contains("11h 00m left")
    rows = listed(press(second, "l"))
    expect rows.size == 1 and rows[0].starts_with("› Range 1 1 day 5 books, ")
    expect rows[0].ends_with(" none")
    for index, year in ["1931", "1934", "1938", "1947", "1962"] {
      expect press(second, "{index + 1}").contains(year)
    }

    kill(second)
    expect listed(press(start(), "l")) == rows
  })
}

test "Ctrl-C quits at the question, and gives nothing up" with scenarios {
  on_a_machine(() => {
    game = first_game()
    expect press(game, rig_east + "lg").contains("Give up the unfinished day")
    game.type_text("\x03")
    expect game.wait_for_exit(1s) == 130
    expect screen(start()).contains("08:44")
  })
}

test "the logbook is under the player's home, or where --logbook says, or nowhere" with scenarios {
  on_a_machine(() => {
    (arguments, kept_at) =
      each(("", at_home), ("--logbook a/b/log", "a/b/log"), ("--no-logbook", ""))
    game = first_game(arguments)
    expect not press(game, rig_east).contains("Not saved")
    quit(game)
    for path in [at_home, "a/b/log"] {
      expect (read_file_bytes(path) is not none) == (path == kept_at)
    }

    expect screen(start(arguments)).contains("08:44") == (kept_at != "")
  })
}

test "--logbook with --no-logbook is a usage error" with scenarios {
  on_a_machine(() => {
    expect refusal("--logbook log --no-logbook", exit_code: 2).contains("not both")
    expect read_file_bytes("log") is none
  })
}

test "without HOME, the game starts only if it's told where the logbook is, or to keep none"
    with scenarios {
  on_a_machine(settings: [], () => {
    expect refusal("") == "highline: the logbook can't be opened, since HOME isn't set\n"
    quit(first_game(each("--logbook log", "--no-logbook")))
  })
}

test "a logbook that's damaged or can't be opened is refused, and left as it was" with scenarios {
  on_a_machine(() => {
    game = first_game("--logbook log")
    _ = press(game, rig_east)
    quit(game)
    good = read_file_bytes("log") else panic("it was saved")
    for contents in [copy "hello".bytes, copy good[..good.size / 2]] {
      write_file("log", contents)
      expect refusal("--logbook log").contains("damaged")
      expect refusal("--logbook log/inside").contains("can't be opened")
      expect refusal("--logbook log/").contains("can't be opened")
      expect read_file_bytes("log") == some(contents)
    }
  })
}

test "a --logbook path that ends in a slash can't be saved to" with scenarios {
  on_a_machine(() => {
    game = first_game("--logbook log/")
    expect press(game, rig_east).contains("Not saved")
    quit(game)
    expect refusal("--logbook log/").contains("can't be opened")
  })
}

test "a second game is refused while the first plays on, until that's killed" with scenarios {
  on_a_machine(() => {
    first = first_game()
    for keys in ["", rig_east] {
      _ = press(first, keys)
      before = read_file_bytes(at_home)
      expect refusal("").contains("in use") and read_file_bytes(at_home) == before
    }

    quit(first_game("--no-logbook"))
    expect press(first, right).contains("08:45")
    kill(first)
    expect screen(start()).contains("08:45")
  })
}

test "play goes on with Not saved, until a later try keeps everything" with scenarios {
  on_a_machine(() => {
    game = first_game()
    _ = press(game, rig_east)
    set_disk_fault(each(:full, :error))
    game.type_text(right)
    expect becomes_true(1s, () => screen(game).contains("08:45"))
    expect screen(game).contains("Not saved")

    set_disk_fault(:ok)
    expect press(game, "ln").contains("Not saved")
    saved = press(game, "l\r" + right)
    expect saved.contains("08:46") and not saved.contains("Not saved")
    kill(game)
    expect screen(start()) == saved
  })
}

test "it tries again on quitting, and if that fails says so, with the same exit code"
    with scenarios {
  on_a_machine(() => {
    game = first_game()
    _ = press(game, rig_east)
    set_disk_fault(:full)
    expect press(game, right).contains("Not saved")

    has_room = each(true, false)
    if has_room { set_disk_fault(:ok) }
    (way_out, exit_code) = each(("q", 0), ("\x03", 130), ("hang up", 129))
    if way_out == "hang up" { game.signal(:hup) } else { game.type_text(way_out) }
    expect game.wait_for_exit(1s) == exit_code
    expect game.terminal_output().contains("highline: Not saved") == not has_room

    set_disk_fault(:ok)
    expect screen(start()).contains(if has_room { "08:45" } else { "08:44" })
  })
}

test "whatever fails as she plays, the day is kept at least as far as the screen said"
    with scenarios {
  set_time_limit(120s)
  on_a_machine(() => {
    // This leaves her three turns from dusk.
    game = first_game()
    game.type_text(rig_east + falls(12))
    expect becomes_true(10s, () => screen(game).contains("17:56"))

    var safe_turns = 0
    simulate(
      () => for turn, (key, clock) in [("b", "18:41"), (" ", "18:42"), ("b", "19:00")] {
        shown = press(game, key)
        if shown.contains(clock) and not shown.contains("Not saved") { safe_turns = turn + 1 }
      }
    )

    kill(game)
    power_loss()
    row_after: List<Text> = [
      "› Range 1 0 days no best 17:56, 0 books",
      "› Range 1 0 days no best 18:41, 0 books",
      "› Range 1 0 days no best 18:42, 0 books",
      "› Range 1 1 day 0 books, 0h 00m left, 14 falls none",
    ]
    expect listed(press(start(), "l")) is [row] and row_after[safe_turns..].has(row)
  })
}

// A logbook that the first release to have one wrote. Its unfinished day has every kind of act
// that there was.
const first_release = """
  aGlnaGxpbmUgbG9nYm9vawqPRY81gttQr5kBYgGDOBQbJATvg/0ZUCrEswAOAAGC+keEZoP9GVAqxLMZ7QEAAXTCu94F
  g/wDFqV0yMC8/cC8/cDatcFfGMBL3cFfGMBL3cFfGMBL3cFfGMBL3cFfGMBL3cFfGMBL3cFfGMCOxcFfGMBL3cFfGMBL
  3cH9zQTCu94Ig/wDFqV0yMC8/cC8/cDatcCOrMK73gCD/AMWpXTIwLz9wLz9wNq1wV8YwI7FwV8YwI7FwV8YwI7FwV8Y
  wI7FwV8YwI7FwV8YwMTr
  """

test "an old logbook still opens, and its day is still the same day" with scenarios {
  on_a_machine(() => {
    game = start_from(first_release)
    expect top_row(screen(game)).starts_with("To Splinter, firm: 2 a turn 10:47")
    expect words_in(screen(game).lines()[14]) == "next -1 · -2 -1 -2 · · ·"
    expect listed(press(game, "l"))
      == ["› Range 1 1 day 0 books, 0h 00m left, 14 falls 10:47, 1 book"]
  })
}

// The last release with no ratchet wrote this, after she rigged east in range 1 and stepped once.
const before_the_ratchet = """
  aGlnaGxpbmUgbG9nYm9vawoUD2bcgttQr5kAYgGDOBQbJATv4ACC+keEZoP9GVAqxLMZZwIAAGLCu94Fg/wDFqV0yMC8
  /cC8/cDatcFfGMBL3Q==
  """

test "a day from before the ratchet can be tightened, and a kill doesn't undo that" with scenarios {
  on_a_machine(() => {
    game = start_from(before_the_ratchet)
    unbroken = first_game("--no-logbook")
    expect screen(game) == press(unbroken, rig_east + right)
    expect screen(game).contains("firm: 2 a turn") and screen(game).contains("08:45")

    game.type_text("t")
    expect becomes_true(1s, () => screen(game).contains("09:05"))
    kill(game)
    resumed = screen(start("--logbook log"))
    expect resumed == press(unbroken, "t") and resumed.contains("tight: 4 a turn")
    expect words_in(resumed.lines()[14]) == "next · · · · · · +2 ·"
  })
}
