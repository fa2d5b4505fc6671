// manor [--level LEVEL] [--case N]
//
// A murder mystery for the terminal.
import cli
import io
import random
import screen_io { ScreenIo }
import settings
import system
import terminal
import extra/term_ui as ui
import ./app { App }
import ./dealer { CaseId, CaseNumber }
import ./level { Level }
import ./saves { Shelf }
import ./view

// Question the guests, catch them in contradictions and name the killer.
data Options {
  level: Level?,      // skip the menu, and play a case this hard
  case: CaseNumber?,  // skip the menu, and play or resume case number N
}

Options is cli.Cli { level as "--level", case as "--case N" }

// How long the program has to finish after a signal such as SIGTERM.
const time_to_stop = 5s
const retry_interval = 250ms

type Failure { message: LogLine }

fn saves_folder() -> Path {
  settings.path("XDG_STATE_HOME/manor")
    else settings.path("HOME/.local/state/manor")
    else fail settings.invalid("HOME", "it isn't set")
}

fn start(options: Options, folder: Path) -> App {
  shelf = Shelf.load(folder) catch e { fail Failure { message: "can't list the saved cases: {e}" } }
  var app = App { shelf, dice: random.new(Random.bytes(8).load_le64(0)) }
  if options.level is none and options.case is none { return app }

  level = options.level else :constable
  id = if options.case is some(number) { CaseId { level, number } } else { app.unused_id(level) }
  app.open(id) catch problem {
    fail Failure { message: "can't open case {id.number}: {system.unquoted_line(problem.message)}" }
  }

  app
}

fn retry_failed_save(edit app: App) {
  if app.shelf.needs_flush() and ui.every("retry", retry_interval) { app.save() }
}

// Takes over the terminal, runs the view until it ends, and then puts the terminal back.
fn run_on_screen(edit app: App) -> ui.Ending {
  options = ui.Options { uses_mouse: false, uses_alt: false }
  (ending, received) = terminal.full_screen(time_to_stop, screen => with ScreenIo = screen.io() {
    ui.run(edit app, options, (edit draft, edit provider) => with ui.View = edit provider {
      view.show(edit draft)
      retry_failed_save(edit draft)
    })
  }) catch e {
    fail Failure { message: "can't use the terminal: {e}" }
  }

  // If a signal stopped the program, it exits by that signal once main has returned.
  if received is some(signal) { Signals.exit_with_signal(signal) }
  ending
}

fn play(options: Options) -> ui.Ending {
  folder = saves_folder() catch e {
    fail Failure { message: "there's nowhere to save cases: {e}" }
  }

  var app = start(options, folder)
  ending = run_on_screen(edit app)
  app.shelf.flush() catch e { fail Failure { message: "can't save your case: {e}" } }
  ending
}

fn main() -> u8 {
  options = cli.read<Options>("manor") catch e { return cli.report(e) }
  ending = play(options) catch failure { return io.report(1, "manor: {failure.message}") }
  match ending {
    :quit => 0
    :interrupted => 130  // as a shell reports Ctrl-C
  }
}
