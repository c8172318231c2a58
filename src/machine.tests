// Drives the program on a simulated machine, for the tests of main.
import json
import extra/tui
import server/scenarios {
  HostProcess, becomes_true, main_host, read_file, remove_file, start_command, write_file,
}
import ./experiment { Experiment }
import ./keys { forbid_hot }

pub const out_of_date = "Something else has changed the file. Reopen it before you make any tiles."

pub fn screen(program: HostProcess) -> Text {
  var pane = tui.Pane.new(80, 24, 0)
  _ = pane.push(program.terminal_output().bytes)
  pane.frame(0).text()
}

// Returns what's left on the terminal, as one line.
pub fn last_words(program: HostProcess) -> Text { screen(program).replace("\n", "") }

// Expects the screen to show each of these, however far apart their words are.
pub fn expect_rows(program: HostProcess, rows: [Str]) {
  shown = screen(program).words().list().join(" ")
  for row in rows { expect shown.contains(row) }
}

// Types the keys, and waits for the screen to show the text.
pub fn press(program: HostProcess, keys: Str, expected: Str) {
  program.type_text(keys)
  expect becomes_true(2s, () => screen(program).contains(expected))
}

pub fn start(path: Str = "glaze.json") -> HostProcess {
  program = start_command(path, has_terminal: true)
  press(program, "", "Gloss")
  program
}

// Returns a copy that was opened before another one took these keys and quit.
pub fn outdated_copy(keys: Str) -> HostProcess {
  (first, second) = (start(), start())
  first.type_text(keys)
  quit(first)
  second
}

pub fn quit(program: HostProcess) {
  program.type_text("q")
  expect program.wait_for_exit(2s) == 0
}

// The ways to end a run that let it finish.
pub type Ending = quit | print | ctrl_c | sigterm | sighup | end_of_input

// Returns the exit code, or none if the program is still running.
pub fn end(program: HostProcess, ending: Ending) -> Int? {
  match ending {
    :quit => program.type_text("q")
    :print => program.type_text("4p")
    :ctrl_c => program.type_text("\x03")
    :sigterm => program.signal(:term)
    :sighup => program.signal(:hup)
    :end_of_input => program.close_input()
  }

  program.wait_for_exit(10s)
}

pub fn is_saved(text: Str) -> Bool { (read_file("glaze.json") else "").contains(text) }

pub fn saved_study(path: Str = "glaze.json") -> Experiment {
  json.decode_saved<Experiment>(read_file(path) else "")
}

// The contents of each file, by its path.
pub type Files = Map<Text, List<u8>>

pub fn all_files() -> Files { main_host().edit_disk(disk => copy disk.files) }

// Returns the paths of the files that have appeared since these were listed.
pub fn new_files(had: Files) -> List<Text> { all_files().keys().filter(path => not had.has(path)) }

pub fn are_intact(had: Files) -> Bool {
  had.all((path, contents) => all_files().get(path) == contents)
}

// The mishaps happen to this file, which has a folder of its own to lose.
pub const lab_file = "lab/glaze.json"

// What may happen to the file while it's open.
pub table Mishap        | is_change: Bool | blocks_saving: Bool {
  nothing               | false           | false
  deleted               | false           | false
  changed_and_put_back  | false           | false
  edited_by_another     | true            | false
  emptied               | true            | false
  replaced              | true            | false
  denied                | false           | true
  folder_deleted        | false           | true
  deleted_and_disk_full | false           | true
}

pub fn cause(mishap: Mishap) {
  match mishap {
    :nothing => {}
    :deleted => remove_file(lab_file)
    :changed_and_put_back => {
      had = read_file(lab_file) else ""
      cause(:edited_by_another)
      write_file(lab_file, had)
    }
    :edited_by_another => {
      other = start(lab_file)
      other.type_text(forbid_hot)
      quit(other)
    }
    :emptied => write_file(lab_file, "")
    :replaced => write_file(lab_file, json.encode(Experiment.starter(1)))
    :denied => main_host().edit_disk(disk => disk.denied = [lab_file])
    :folder_deleted => {
      remove_file(lab_file)
      main_host().edit_disk(disk => disk.folders.retain((name, _) => name != "lab"))
    }
    :deleted_and_disk_full => {
      remove_file(lab_file)
      main_host().edit_disk(disk => disk.free_bytes = 0)
    }
  }
}

// What she has done in a run, before a mishap.
pub type Work = nothing | entered_gloss | undid_gloss

// Opens the study in `lab_file` and does the work. Returns the program, and what it then holds.
pub fn start_and_work(take study: Experiment, work: Work) -> (HostProcess, Experiment) {
  write_file(lab_file, json.encode(study))
  program = start(lab_file)
  if work != :nothing { press(program, "\r62.5\r", "62.50") }
  if work == :undid_gloss {
    lost = if study.tiles[0].gloss is some(gloss) {
      "Replaced tile 1's gloss of 62.50 with {gloss}"
    } else {
      "Erased tile 1's gloss of 62.50"
    }

    press(program, "u", lost)
  }

  if work == :entered_gloss { study.set_gloss(0, 62.5) }
  (program, study)
}
