// tiles FILE [--order]
//
// Plans and analyzes a small set of test tiles. Each change is saved in FILE.
import cli
import io
import json
import screen_io { ScreenIo }
import terminal
import extra/term_ui as ui
import ./app { App }
import ./experiment { Experiment }
import ./notebook { ChangedElsewhere, Notebook }
import ./order
import ./rescue
import ./view

// Shows what a small set of test tiles can tell apart. The experiment is kept in FILE, and a new
// one starts with seven factors in sixteen tiles.
data Options {
  file: cli.File,
  order: Bool,  // print the making order, without opening the screen
}

Options is cli.Cli { file as "FILE" }

// How long the program has to finish after a signal such as SIGTERM.
const time_to_stop = 5s
const save_delay = 200ms
const recheck_delay = 1s

type State { app: App, book: Notebook }
type Failure { message: LogLine }

// The file may change at any time while the screen is open, so a sheet needs a check after that.
claim before print_order(_) {
  after run_on_screen returned _ { Notebook.check_file returned _ }
}

fn print_order(study: Experiment) { Console.print(order.sheet(study).join("\n")) }

// Work goes on after a failed save, which is tried again for as long as the warning is shown.
fn autosave(path: Path, edit state: State) {
  if state.book.saved != state.app.experiment and ui.every("save", save_delay) {
    state.app.failed_save_warning.clear()
    state.book.save(path, state.app.experiment) catch e {
      state.app.failed_save_warning = "Not saved: {e}"
    }
  }
}

// Looks at the file when she asks what to make, and then for as long as the warning is shown.
fn watch_file(path: Path, edit state: State) {
  is_due = not state.app.changed_file_warning.is_empty() and ui.every("recheck", recheck_delay)
  if not state.app.take_file_check() and not is_due { return }

  state.app.changed_file_warning.clear()
  state.book.check_file(path) catch e {
    state.app.changed_file_warning = match e {
      ChangedElsewhere(_) =>
        "Something else has changed the file. Reopen it before you make any tiles."
      io.Error(failure) if failure.reason is :missing => ""
      io.Error(failure) => "Can't tell whether the file has changed: {failure}"
    }
  }
}

// What this run changed may have been saved long ago, and since been replaced by an older copy.
fn save_at_end(path: Path, edit state: State) {
  state.book.save(path, state.app.experiment)
  if state.app.has_made_changes() { state.book.check_file(path) }
}

// Returns where the experiment was kept, or why it wasn't.
fn keep_elsewhere(study: Experiment) -> LogLine {
  kept = rescue.keep(study) catch e { return "A new file couldn't be written either: {e}" }
  "It's also in the new file {kept}"
}

// Takes over the terminal, runs the view until it ends, and then puts the terminal back.
fn run_on_screen(path: Path, edit state: State) -> ui.Ending {
  (ending, received) = terminal.full_screen(time_to_stop, screen => with ScreenIo = screen.io() {
    ui.run(edit state, (edit draft, edit provider) => with ui.View = edit provider {
      view.show(edit draft.app)
      autosave(path, edit draft)
      watch_file(path, edit draft)
    })
  }) catch e {
    fail Failure { message: "can't use the terminal: {e}" }
  }

  // If a signal stopped the program, it exits by that signal once main has returned.
  if received is some(signal) { Signals.exit_with_signal(signal) }
  ending
}

fn run(options: Options) -> u8 {
  // After a failed last save, a new file is tried. That comes first, since printing to a terminal
  // that's been closed may end the program.
  claim after save_at_end failed _ { rescue.keep called }
  claim before Console.print(_) {
    after save_at_end failed _ { rescue.keep called }
  }

  path = options.file.path()
  book = Notebook.open(path) catch e { fail Failure { message: "can't read the experiment: {e}" } }
  if options.order {
    print_order(book.saved else fail Failure { message: "there's no experiment in that file yet" })
    return 0
  }

  var state = State { app: App.new(book.saved else Experiment.starter(order.new_seed())), book }
  ending = run_on_screen(path, edit state)
  save_at_end(path, edit state) catch e {
    outcome = keep_elsewhere(state.app.experiment)
    Console.print(json.encode(state.app.experiment))
    if state.app.wants_sheet { Log.line("tiles: no order was printed") }
    fail Failure { message: "can't save the experiment, so it's printed above: {e}. {outcome}" }
  }

  if state.app.wants_sheet {
    state.book.check_file(path) catch e { fail Failure { message: "no order was printed: {e}" } }
    print_order(state.app.experiment)
  }

  match ending {
    :quit => 0
    :interrupted => 130  // as a shell reports Ctrl-C
  }
}

fn main() -> u8 {
  options = cli.read<Options>("tiles") catch e { return cli.report(e) }
  run(options) catch failure { io.report(1, "tiles: {failure.message}") }
}
