// When the experiment is saved, and what she's told if that fails or the file has changed.
import json
import extra/term_ui as ui
import ./app { App }
import ./experiment { Experiment }
import ./notebook { Notebook }
import ./rescue

const save_delay = 200ms
const recheck_delay = 1s
const changed_file = "Something else has changed the file. Reopen it before you make any tiles."

// Why a run can't end as she asked.
pub data Unfinished { message: LogLine }

// This runs with the view, for as long as the screen is open.
pub fn keep_up(path: Path, edit book: Notebook, edit app: App) {
  autosave(path, edit book, edit app)
  watch_file(path, book, edit app)
}

// Work goes on after a failed save, which is tried again for as long as the warning is shown.
fn autosave(path: Path, edit book: Notebook, edit app: App) {
  if book.saved != app.experiment and ui.every("save", save_delay) {
    app.failed_save_warning.clear()
    book.save(path, app.experiment) catch e { app.failed_save_warning = "Not saved: {e}" }
  }
}

// Looks at the file when she asks what to make, and then for as long as the warning is shown.
fn watch_file(path: Path, book: Notebook, edit app: App) {
  is_due = not app.changed_file_warning.is_empty() and ui.every("recheck", recheck_delay)
  if app.take_file_check() or is_due { app.changed_file_warning = warning_about(path, book) }
}

fn warning_about(path: Path, book: Notebook) -> Text {
  has_changed = book.has_file_changed(path) catch e {
    return "Can't tell whether the file has changed: {e}"
  }

  if has_changed { changed_file } else { "" }
}

// Makes the last save, once the screen has closed. If that fails, the experiment is written to a
// new file and printed. If she wants a sheet, this succeeds only if one may be printed.
pub fn finish(path: Path, edit book: Notebook, app: App) {
  // After a failed last save, a new file is tried. That comes first, since printing to a terminal
  // that's been closed may end the program.
  claim after last_save failed _ { rescue.keep called }
  claim before Console.print(_) {
    after last_save failed _ { rescue.keep called }
  }

  last_save(path, edit book, app) catch e {
    outcome = keep_elsewhere(app.experiment)
    Console.print(json.encode(app.experiment))
    if app.wants_sheet { Log.line("tiles: no order was printed") }
    fail Unfinished { message: "can't save the experiment, so it's printed above: {e}. {outcome}" }
  }

  if app.wants_sheet {
    book.verify_save(path) catch e { fail Unfinished { message: "no order was printed: {e}" } }
  }
}

// What this run changed may have been saved long ago, and since been replaced by an older copy.
fn last_save(path: Path, edit book: Notebook, app: App) {
  book.save(path, app.experiment)
  if app.has_made_changes() { book.verify_save(path) }
}

// Returns where the experiment was kept, or why it wasn't.
fn keep_elsewhere(study: Experiment) -> LogLine {
  kept = rescue.keep(study) catch e { return "A new file couldn't be written either: {e}" }
  "It's also in the new file {kept}"
}
