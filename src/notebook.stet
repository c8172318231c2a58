// Keeps the experiment in a file.
import io
import json
import ./experiment { Experiment }

// What this run knows about the file.
pub type Notebook {
  // The experiment that the file held when it was last read or saved, or none if that isn't known.
  pub readonly saved: Experiment? = none,
  // What the file may hold if nobody else has written it. A failed save may still have landed.
  own_versions: List<List<u8>> = [],
}

pub data ChangedElsewhere {}

ChangedElsewhere is Shown {
  fn text(self) -> LogLine { "something else has changed the file since it was opened" }
}

// The screen is frozen while a save waits for another one.
pub const longest_wait = 1s

pub fn contents_of(study: Experiment) -> List<u8> {
  concat([json.pretty(json.encode(study)), "\n"])
}

// A file that's missing is a new notebook, but one that can't be read is a failure.
pub fn Notebook.open(path: Path) -> Notebook {
  contents = io.read(path) catch io.Error { reason: :missing, .. } { return Notebook {} }

  // A run that was killed during a save may have left a file that a power cut would still undo.
  io.sync_parent(path)
  Notebook { saved: json.decode_saved<Experiment>(contents), own_versions: [contents] }
}

// Saves the experiment if it has changed or its file is missing, but never over what someone else
// has written.
pub fn Notebook.save(edit self, path: Path, study: Experiment) {
  if @saved == study and io.stat(path) is not none { return }

  contents = contents_of(study)
  @saved = none
  @own_versions.push_unique(contents)
  io.update(path, wait: longest_wait, found => {
    if @is_changed(found) { fail ChangedElsewhere {} }
    contents
  })

  @saved = study
  @own_versions = [contents]
}

pub fn Notebook.has_file_changed(self, path: Path) -> Bool {
  contents = io.read(path) catch io.Error { reason: :missing, .. } { return @is_changed(none) }
  @is_changed(contents)
}

// Reads the file back after a save, which doesn't notice a change if it had nothing to write. A
// save leaves a file, so this also fails if there's none.
pub fn Notebook.verify_save(self, path: Path) {
  claim if succeeds {
    any io.read(from, _) returned contents { from == path and @own_versions.has(contents) }
  }

  if @is_changed(io.read(path)) { fail ChangedElsewhere {} }
}

// Returns whether something else wrote what was found in the file. A missing file hasn't changed,
// whatever it held before, so a save may write it again.
fn Notebook.is_changed(self, found: [u8]?) -> Bool {
  found is some(contents) and not @own_versions.any(own => own == contents)
}
