// highline [--seed N] [--logbook PATH | --no-logbook]
//
// Runs the game on the terminal until the player quits.
import cli
import io
import screen_io { ScreenIo }
import settings
import terminal
import extra/term_ui as ui
import ./app { App }
import ./location { Location }
import ./logbook { Logbook }
import ./logbook_file { LogbookFile }
import ./view

// Waves in the Highline: cross between spires on slack webbing, in search of old summit books.
data Options {
  seed: u32?,          // play the range with this number
  logbook: cli.File?,  // keep the logbook in this file
  no_logbook: Bool,    // start with an empty logbook, and keep nothing
} where not (no_logbook and logbook is not none), "give --logbook or --no-logbook, but not both"

Options is cli.Cli { seed as "--seed N", logbook as "--logbook PATH" }

// A range that's picked at random has a number that's short enough to remember.
const random_seeds = 10_000

// How long the program has to finish after a signal such as SIGTERM.
const time_to_stop = 5s

// Why the game can't start.
type Failure { message: LogLine }

// There's no file with --no-logbook.
fn open_logbook(options: Options) -> (LogbookFile?, Logbook) {
  if options.no_logbook { return (none, Logbook.new()) }
  if options.logbook is some(named) {
    return open_at(Location { folder: "{named.setting().parent_folder()}", path: named.path() })
  }

  folder = settings.path("HOME/.local/share/highline")
    else fail Failure { message: "the logbook can't be opened, since HOME isn't set" }
  open_at(Location { folder, path: "{folder}/logbook" })
}

fn open_at(location: Location) -> (LogbookFile?, Logbook) {
  (file, logbook) = logbook_file.open(location) catch refusal {
    fail Failure {
      message: match refusal {
        :damaged => "the logbook is damaged: {location.path.display()}"
        :in_use => "the logbook is in use by another game: {location.path.display()}"
        :cant_open(reason) => "the logbook can't be opened: {reason}"
      },
    }
  }

  (file, logbook)
}

fn start(options: Options) -> (LogbookFile?, App) {
  (file, logbook) = open_logbook(options)
  seed = options.seed else logbook.last_unfinished() else u32(Random.below(random_seeds))
  var app = App.new(seed, logbook) catch _ {
    fail Failure { message: "the logbook is damaged: the day in range {seed} can't be taken up" }
  }

  app.shows_help = app.logbook.rows.is_empty()
  (file, app)
}

fn save(edit file: LogbookFile?, logbook: Logbook) {
  if edit file is some(open) { open.save(logbook) }
}

// Play goes on after a failure, and the next change is the next try.
fn keep_changes(edit app: App, edit file: LogbookFile?) {
  if app.saving is not :due { return }
  save(edit file, app.logbook) catch _ {
    app.note_save(has_worked: false)
    return
  }

  app.note_save(has_worked: true)
}

// Even if the last turn was kept, the file may have been removed or replaced since.
fn keep_on_quitting(app: App, edit file: LogbookFile?) {
  edit open = file else return
  if app.saving is :done { open.save_if_missing(app.logbook) } else { open.save(app.logbook) }
}

// Takes over the terminal, runs the view until it ends, and then puts the terminal back. `ui.run`
// won't do, since after a panic it would undo a turn that has been kept.
fn run_on_screen(edit app: App, edit file: LogbookFile?) -> ui.Ending {
  (ending, received) = terminal.full_screen(time_to_stop, screen => with ScreenIo = screen.io() {
    ui.run_without_undo(ui.Options { uses_mouse: false }, (edit provider) => {
      with ui.View = edit provider { view.show(edit app) }

      // Nothing is painted until the view has run once more, so a result is kept before it shows.
      keep_changes(edit app, edit file)
    })
  })

  // If a signal stopped the program, it exits by that signal once main has returned.
  if received is some(signal) { Signals.exit_with_signal(signal) }
  ending
}

fn play(edit app: App, edit file: LogbookFile?) -> u8 {
  ending = run_on_screen(edit app, edit file) catch e {
    return io.report(1, "highline: can't use the terminal: {e}")
  }

  match ending {
    :quit => 0
    :interrupted => 130  // as a shell reports Ctrl-C
  }
}

fn main() -> u8 {
  options = cli.read<Options>("highline") catch e { return cli.report(e) }
  var (file, app) = start(options) catch Failure(failure) {
    return io.report(1, "highline: {failure.message}")
  }

  exit_code = play(edit app, edit file)
  keep_on_quitting(app, edit file) catch e {
    return io.report(exit_code, "highline: Not saved: {e}")
  }

  exit_code
}
