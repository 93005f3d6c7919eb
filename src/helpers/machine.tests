// Runs the real main on a simulated machine, with a terminal and a disk.
import io
import extra/tui
import server/scenarios { HostProcess, main_host, run_command, start_command, wait }
import ../main
import ./keystrokes { rig_east }

// Where the logbook is, unless --logbook names another.
pub const at_home = "home/.local/share/highline/logbook"

pub fn on_a_machine(settings: [Str] = ["HOME=home"], scene: fn()) {
  scenarios.run(main.main, autostart: false, settings: settings, scene)
}

pub fn screen(game: HostProcess) -> Text {
  var pane = tui.Pane.new(80, 24, 0)
  _ = pane.push(game.terminal_output().bytes)
  pane.frame(0).text()
}

// Returns the screen once it's at rest.
pub fn press(game: HostProcess, keys: Str) -> Text {
  game.type_text(keys)
  wait(1s)
  screen(game)
}

pub fn start(arguments: Str = "") -> HostProcess {
  game = start_command(arguments, has_terminal: true)
  wait(1s)
  game
}

// Range 1 with an empty logbook, and the instructions closed.
pub fn first_game(arguments: Str = "") -> HostProcess {
  game = start("--seed 1 {arguments}".trim())
  expect screen(game).contains("H I G H L I N E") and screen(game).contains("Logbook")
  _ = press(game, "\r")
  game
}

pub fn quit(game: HostProcess) {
  game.type_text("q")
  expect game.wait_for_exit(1s) == 0
}

pub fn kill(game: HostProcess) {
  game.signal(:kill)
  _ = game.wait_for_exit(1s)
}

// Runs a game that doesn't get to start, and returns what it said.
pub fn refusal(arguments: Str, exit_code: Int = 1) -> Text {
  result = run_command(arguments)
  expect result.exit_code == exit_code and result.stdout == ""
  result.stderr
}

// Changes the machine's files, as the player would from another shell.
pub fn in_a_shell(commands: fn() fails io.Error) {
  main_host().run_function(() => commands() catch e { panic("{e}") })
}

// Unlike `read_file_bytes`, this follows a link.
pub fn bytes_of(path: Path) -> List<u8> {
  main_host().run_function(() => io.read(path) catch e { panic("{e}") })
}

// Makes the file `backup`, whose only row is range 7 at 09:25, and returns its bytes.
pub fn make_backup() -> List<u8> {
  game = start("--seed 7 --logbook backup")
  expect press(game, "\r" + rig_east + "b").contains("09:25")
  quit(game)
  bytes_of("backup")
}
