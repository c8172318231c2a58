// Keeps an experiment that can't be saved in its own file. That file's folder may be what's wrong,
// and a name beside it would need access to every folder, so these have folders of their own.
import io
import settings
import ./experiment { Experiment }
import ./notebook { contents_of, longest_wait }

// Writes a new file under the working folder, or failing that the home folder, and returns its
// path.
pub fn keep(study: Experiment) -> Path {
  // It can't replace a file, and it names one only if that was written.
  claim never uses files except [io.make_private_folders, io.save_new]
  claim if succeeds {
    any io.save_new(path, _, _) returned _ { path == result }
  }

  contents = contents_of(study)
  save_in("unsaved-tiles", contents) catch e {
    at_home = settings.path("HOME/unsaved-tiles") else fail e
    save_in(at_home, contents)
  }
}

fn save_in(folder: Path, contents: [u8]) -> Path {
  io.make_private_folders(folder)
  var number = 0
  loop {
    number += 1
    path: Path = "{folder}/experiment-{number}.json"
    io.save_new(path, contents, wait: longest_wait) catch io.Error { reason: :exists, .. } {
      continue
    }

    return path
  }
}
