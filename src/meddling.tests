// These tests run the real main on a simulated machine, while the player changes its logbook's
// file.
import file_changes
import file_details
import io
import sim
import server/scenarios { HostProcess, main_host, remove_file, write_file }
import ./helpers/keystrokes { rig_east }
import ./helpers/machine {
  bytes_of, first_game, in_a_shell, kill, make_backup, on_a_machine, press, quit, screen, start,
}
import ./helpers/screens { listed }

const log = "in/log"

// Range 1 at 08:44, kept in `log`.
fn rigged_game() -> HostProcess {
  game = first_game("--logbook {log}")
  expect press(game, rig_east).contains("08:44")
  game
}

// Opens `log` again, and expects it to have just this unfinished day.
fn expect_only_day(seed: Int, clock: Str) {
  game = start("--logbook {log}")
  expect screen(game).contains(clock)
  expect listed(press(game, "l")) == ["› Range {seed} 0 days no best {clock}, 0 books"]
}

fn says_not_saved_on_exit(game: HostProcess) -> Bool {
  game.terminal_output().contains("highline: Not saved")
}

test "a file that's copied over the logbook is left alone" with scenarios {
  on_a_machine(() => {
    backup = make_backup()
    game = first_game("--logbook {log}")
    before_rigging = bytes_of(log)
    _ = press(game, rig_east)

    contents = each<List<u8>>(backup, "my notes".bytes, before_rigging)
    write_file(log, contents)
    shown = press(game, " ")
    expect shown.contains("08:45") and shown.contains("Not saved")
    quit(game)
    expect says_not_saved_on_exit(game) and bytes_of(log) == contents
  })
}

test "saving goes on once the file that was copied in is removed" with scenarios {
  on_a_machine(() => {
    backup = make_backup()
    game = rigged_game()
    write_file(log, backup)
    expect press(game, " ").contains("Not saved")
    remove_file(log)
    shown = press(game, " ")
    expect shown.contains("08:46") and not shown.contains("Not saved")
    kill(game)
    expect_only_day(1, "08:46")
  })
}

test "an exact copy is as good as the logbook itself" with scenarios {
  on_a_machine(() => {
    game = rigged_game()
    write_file(log, bytes_of(log))
    expect not press(game, " ").contains("Not saved")
    kill(game)
    expect_only_day(1, "08:45")
  })
}

test "quitting puts back a logbook that was removed" with scenarios {
  on_a_machine(() => {
    game = rigged_game()
    remove_file(log)
    quit(game)
    expect not says_not_saved_on_exit(game)
    expect_only_day(1, "08:44")
  })
}

test "a turn puts back a logbook whose folder was removed" with scenarios {
  on_a_machine(() => {
    game = rigged_game()
    in_a_shell(() => io.remove_tree("in"))
    expect press(game, " ").contains("08:45") and not game.terminal_output().contains("Not saved")
    kill(game)
    expect_only_day(1, "08:45")
  })
}

// What the player might do to `log`, and whether the game can go on keeping it.
table Change    | is_kept: Bool {
  nothing       | true
  remove        | true
  remove_folder | true
  move_away     | true
  copy_same     | true
  move_same     | true
  copy_backup   | false
  move_backup   | false
  swap_for_link | false
}

// Writes into the file that's there, as `cp` does.
fn cp(from: Path, to: Path) { file_changes.create(to).add(io.read(from)) }

fn Change.make(self) {
  in_a_shell(() => {
    cp(log, "same")
    match self {
      :nothing => {}
      :remove => io.remove(log)
      :remove_folder => io.remove_tree("in")
      :move_away => io.rename("in", "away")
      :copy_same => cp("same", log)
      :move_same => io.rename("same", log)
      :copy_backup => cp("backup", log)
      :move_backup => io.rename("backup", log)
      :swap_for_link => {
        io.remove(log)
        file_details.make_symlink("../same", log)
      }
    }
  })
}

table WayOut | exit_code: Int {
  q          | 0
  ctrl_c     | 130
  hang_up    | 129
  interrupt  | 130
  terminate  | 143
}

fn leave(game: HostProcess, way_out: WayOut) {
  match way_out {
    :q => game.type_text("q")
    :ctrl_c => game.type_text("\x03")
    :hang_up => game.signal(:hup)
    :interrupt => game.signal(:int)
    :terminate => game.signal(:term)
  }

  expect game.wait_for_exit(1s) == way_out.exit_code
}

// The logbook has all that she played, or else the game has said so and spared what's there.
fn expect_kept_or_told(change: Change, plays_on: Bool, way_out: WayOut) {
  _ = make_backup()
  game = rigged_game()
  change.make()
  left_there = if change.is_kept { none } else { some(bytes_of(log)) }
  if plays_on {
    expect press(game, " ").contains("Not saved") == not change.is_kept
  }

  leave(game, way_out)
  expect says_not_saved_on_exit(game) == not change.is_kept
  if change.is_kept {
    expect_only_day(1, if plays_on { "08:45" } else { "08:44" })
  } else {
    expect bytes_of(log) == left_there
    if change is :swap_for_link { expect_only_day(1, "08:44") } else { expect_only_day(7, "09:25") }
  }
}

test "however she quits, all that she played is kept or the game says Not saved" with scenarios {
  on_a_machine(() => expect_kept_or_told(each(Change.all), each(false, true), each(WayOut.all)))
}

test "on quitting, a linked logbook has all that she played or the game says Not saved"
    with scenarios {
  on_a_machine(() => {
    in_a_shell(() => {
      io.make_folders("in")
      io.make_folders("sync")
      file_details.make_symlink("../sync/logbook", log)
    })

    expect_kept_or_told(each(Change.all), each(false, true), :q)
  })
}

test "quitting writes nothing if all is well" with scenarios {
  on_a_machine(() => {
    game = rigged_game()
    before = main_host().edit_disk(disk => disk.changes_tried)
    leave(game, each(WayOut.all))
    expect main_host().edit_disk(disk => disk.changes_tried) == before
  })
}

fn expect_no_stray_file() { in_a_shell(() => expect io.list_names("in") == ["log"]) }

// More than a save makes.
const most_operations = 40

// Plays a turn, and calls `meddle` just before this file operation of its save, if it has so many.
fn during_a_turn(game: HostProcess, operation: Int, meddle: concurrent fn()) -> Bool {
  (_, meddled) = sim.pause_at_file_operation(operation, 1m, () => press(game, " "), _ => meddle())
  if operation == most_operations { expect meddled is none }
  meddled is not none
}

test "a logbook that's moved in at any point of a save stays" with scenarios {
  on_a_machine(() => {
    _ = make_backup()
    game = rigged_game()
    operation = each(1..=most_operations)
    if not during_a_turn(game, operation, () => in_a_shell(() => io.rename("backup", log))) {
      return
    }

    expect press(game, " ").contains("Not saved")
    quit(game)
    expect_only_day(7, "09:25")
  })
}

test "a change at any point of a save comes to the same as one between turns" with scenarios {
  on_a_machine(() => {
    backup = make_backup()
    game = rigged_game()
    change = each(Change.all.filter(change => change is not :nothing))
    if not during_a_turn(game, each(1..=most_operations), () => change.make()) { return }

    expect press(game, " ").contains("Not saved") == not change.is_kept
    kill(game)
    match change {
      :copy_backup | :move_backup => expect bytes_of(log) == backup
      :swap_for_link => expect bytes_of(log) == bytes_of("same")
      else => expect_only_day(1, "08:46")
    }

    expect_no_stray_file()
  })
}

test "a disk that can't swap still spares what arrives as the new file is written" with scenarios {
  on_a_machine(() => {
    backup = make_backup()
    main_host().edit_disk(disk => { disk.supports_swaps = false })
    game = rigged_game()
    change = each(Change.copy_backup, :move_backup, :swap_for_link)
    (_, is_made) = sim.pause_at_file_operation(
      each(1..=most_operations),
      1m,
      () => press(game, " "),
      _ => {
        has_empty_draft =
          main_host().edit_disk(disk => disk.files.any((_, bytes) => bytes.is_empty()))
        if has_empty_draft { change.make() }
        has_empty_draft
      },
    )

    if is_made != true { return }
    expect press(game, " ").contains("Not saved")
    expect bytes_of(log) == if change is :swap_for_link { bytes_of("same") } else { backup }
  })
}

test "a logbook that arrives while a removed one is being put back stays" with scenarios {
  on_a_machine(() => {
    backup = make_backup()
    game = rigged_game()
    remove_file(log)
    is_moved = each(true, false)
    restore = during_a_turn(game, each(1..=most_operations), () => in_a_shell(() => {
      if is_moved { io.rename("backup", log) } else { cp("backup", log) }
    }))

    if restore {
      expect press(game, " ").contains("Not saved") and bytes_of(log) == backup
    }
  })
}

test "a logbook that's moved in stays, even if one of the next calls to the disk fails"
    with scenarios {
  on_a_machine(() => {
    backup = make_backup()
    game = rigged_game()
    is_restored = during_a_turn(game, each(1..=most_operations), () => {
      in_a_shell(() => io.rename("backup", log))
      good_calls = each(0..8)
      main_host().edit_disk(disk => { disk.failing_calls = [good_calls] })
    })

    if not is_restored { return }
    main_host().edit_disk(disk => { disk.failing_calls = [] })
    expect press(game, " ").contains("Not saved") and bytes_of(log) == backup
  })
}

test "a signal at any point of a save loses neither her turn nor a file that's moved in"
    with scenarios {
  on_a_machine(() => {
    backup = make_backup()
    game = rigged_game()
    is_restored = each(false, true)
    is_stopped = during_a_turn(game, each(1..=most_operations), () => {
      if is_restored { in_a_shell(() => io.rename("backup", log)) }
      game.signal(:term)
    })

    if not is_stopped { return }
    expect game.wait_for_exit(1s) == 143 and says_not_saved_on_exit(game) == is_restored
    expect_no_stray_file()
    if is_restored { expect bytes_of(log) == backup } else { expect_only_day(1, "08:45") }
  })
}

test "a logbook that arrives while the first is being made is opened, or else left alone"
    with scenarios {
  on_a_machine(() => {
    backup = make_backup()
    operation = each(1..=most_operations)
    (game, restore) = sim.pause_at_file_operation(
      operation,
      1m,
      () => start("--logbook log"),
      _ => in_a_shell(() => io.rename("backup", "log")),
    )

    if operation == most_operations { expect restore is none }
    if restore is none { return }
    is_opened = screen(game).contains("09:25")
    quit(game)
    expect says_not_saved_on_exit(game) == not is_opened and bytes_of("log") == backup
  })
}
