// These tests run the real main on a simulated machine, while the player changes its logbook's
// file.
import server/scenarios { HostProcess, read_file_bytes, write_file }
import ./restart { first_game, on_a_machine, press, quit }
import ./view { rig_east }

const log = "in/log"

fn bytes_of(path: Str) -> List<u8> { read_file_bytes(path) else panic("{path} is missing") }

// Makes the file `backup`, whose only row is range 7 at 09:25, and returns its bytes.
fn make_backup() -> List<u8> {
  game = restart.start("--seed 7 --logbook backup")
  expect press(game, "\r" + rig_east + "b").contains("09:25")
  quit(game)
  bytes_of("backup")
}

fn says_not_saved_on_exit(game: HostProcess) -> Bool {
  game.terminal_output().contains("highline: Not saved")
}

test "a file that's copied over the logbook is left alone" with scenarios {
  on_a_machine(() => {
    backup = make_backup()
    game = first_game("--logbook {log}")
    before_rigging = bytes_of(log)
    _ = press(game, rig_east)

    contents = each<List<u8>>(backup, "my notes".bytes, before_rigging)
    write_file(log, contents)
    shown = press(game, " ")
    expect shown.contains("08:45") and shown.contains("Not saved")
    quit(game)
    expect says_not_saved_on_exit(game) and bytes_of(log) == contents
  })
}
