// These tests run the real main on a simulated machine, while the player changes its logbook's
// file.
import io
import server/scenarios { HostProcess, main_host, read_file_bytes, remove_file, write_file }
import ./logbook_page { listed }
import ./restart { first_game, kill, on_a_machine, press, quit, screen }
import ./view { rig_east }

const log = "in/log"

fn bytes_of(path: Str) -> List<u8> { read_file_bytes(path) else panic("{path} is missing") }

// Changes the machine's files, as the player would from another shell.
fn in_a_shell(commands: fn() fails io.Error) {
  main_host().run_function(() => commands() catch e { panic("{e}") })
}

// Makes the file `backup`, whose only row is range 7 at 09:25, and returns its bytes.
fn make_backup() -> List<u8> {
  game = restart.start("--seed 7 --logbook backup")
  expect press(game, "\r" + rig_east + "b").contains("09:25")
  quit(game)
  bytes_of("backup")
}

// Range 1 at 08:44, kept in `log`.
fn rigged_game() -> HostProcess {
  game = first_game("--logbook {log}")
  expect press(game, rig_east).contains("08:44")
  game
}

// Opens `log` again, and expects it to have just this unfinished day.
fn expect_only_day(seed: Int, clock: Str) {
  game = restart.start("--logbook {log}")
  expect screen(game).contains(clock)
  expect listed(press(game, "l")) == ["› Range {seed} 0 days no best {clock}, 0 books"]
}

fn says_not_saved_on_exit(game: HostProcess) -> Bool {
  game.terminal_output().contains("highline: Not saved")
}

test "a file that's copied over the logbook is left alone" with scenarios {
  on_a_machine(() => {
    backup = make_backup()
    game = first_game("--logbook {log}")
    before_rigging = bytes_of(log)
    _ = press(game, rig_east)

    contents = each<List<u8>>(backup, "my notes".bytes, before_rigging)
    write_file(log, contents)
    shown = press(game, " ")
    expect shown.contains("08:45") and shown.contains("Not saved")
    quit(game)
    expect says_not_saved_on_exit(game) and bytes_of(log) == contents
  })
}

test "saving goes on once the file that was copied in is removed" with scenarios {
  on_a_machine(() => {
    backup = make_backup()
    game = rigged_game()
    write_file(log, backup)
    expect press(game, " ").contains("Not saved")
    remove_file(log)
    shown = press(game, " ")
    expect shown.contains("08:46") and not shown.contains("Not saved")
    kill(game)
    expect_only_day(1, "08:46")
  })
}

test "an exact copy is as good as the logbook itself" with scenarios {
  on_a_machine(() => {
    game = rigged_game()
    write_file(log, bytes_of(log))
    expect not press(game, " ").contains("Not saved")
    kill(game)
    expect_only_day(1, "08:45")
  })
}

test "quitting puts back a logbook that was removed" with scenarios {
  on_a_machine(() => {
    game = rigged_game()
    remove_file(log)
    quit(game)
    expect not says_not_saved_on_exit(game)
    expect_only_day(1, "08:44")
  })
}

test "a turn puts back a logbook whose folder was removed" with scenarios {
  on_a_machine(() => {
    game = rigged_game()
    in_a_shell(() => io.remove_tree("in"))
    expect press(game, " ").contains("08:45") and not game.terminal_output().contains("Not saved")
    kill(game)
    expect_only_day(1, "08:45")
  })
}
