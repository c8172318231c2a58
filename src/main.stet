// tiles FILE [--order]
//
// Plans and analyzes a small set of test tiles. Each change is saved in FILE.
import cli
import io
import screen_io { ScreenIo }
import terminal
import extra/term_ui as ui
import ./app { App }
import ./experiment { Experiment }
import ./notebook { Notebook }
import ./order
import ./saving
import ./view

// Shows what a small set of test tiles can tell apart. The experiment is kept in FILE, and a new
// one starts with seven factors in sixteen tiles.
data Options {
  file: cli.File,
  order: Bool,  // print the making order, without opening the screen
}

Options is cli.Cli { file as "FILE" }

// How long the program has to finish after a signal such as SIGTERM.
const time_to_stop = 5s

type State { app: App, book: Notebook }
type Failure { message: LogLine }

// The file may change at any time while the screen is open, so a sheet needs a check after that.
claim before print_order(_) {
  after run_on_screen returned _ { Notebook.verify_save returned _ }
}

fn print_order(study: Experiment) { Console.print(order.sheet(study).join("\n")) }

// Takes over the terminal, runs the view until it ends, and then puts the terminal back.
fn run_on_screen(path: Path, edit state: State) -> ui.Ending {
  (ending, received) = terminal.full_screen(time_to_stop, screen => with ScreenIo = screen.io() {
    ui.run(edit state, (edit draft, edit provider) => with ui.View = edit provider {
      view.show(edit draft.app)
      saving.keep_up(path, edit draft.book, edit draft.app)
    })
  }) catch e {
    fail Failure { message: "can't use the terminal: {e}" }
  }

  // If a signal stopped the program, it exits by that signal once main has returned.
  if received is some(signal) { Signals.exit_with_signal(signal) }
  ending
}

fn run(options: Options) -> u8 {
  path = options.file.path()
  book = Notebook.open(path) catch e { fail Failure { message: "can't read the experiment: {e}" } }
  if options.order {
    print_order(book.saved else fail Failure { message: "there's no experiment in that file yet" })
    return 0
  }

  var state = State { app: App.new(book.saved else Experiment.starter(order.new_seed())), book }
  ending = run_on_screen(path, edit state)
  saving.finish(path, edit state.book, state.app) catch e { fail Failure { message: e.message } }
  if state.app.wants_sheet { print_order(state.app.experiment) }

  match ending {
    :quit => 0
    :interrupted => 130  // as a shell reports Ctrl-C
  }
}

fn main() -> u8 {
  options = cli.read<Options>("tiles") catch e { return cli.report(e) }
  run(options) catch failure { io.report(1, "tiles: {failure.message}") }
}
