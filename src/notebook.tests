import sim
import system { FakeDisk, FakeLog }
import ./samples { sixteen_trials, study_of }

with Fs, Disk, FileInfo, FileControl = FakeDisk.new(), Log = FakeLog.new()

fn measured(count: Size) -> Experiment {
  var study = study_of(sixteen_trials()[..3])
  for row in 0..count { study.set_gloss(row, 62.5) }
  study
}

test "everything reads back as it was saved" {
  run_as_written()
  var study = measured(2)
  study.toggle_broken(1)
  study.add_rule([none, :low, none, none, none, none, :high])
  study.reshuffle(77)
  study.set_batch(0, 4, is_confirmed: true)

  var book = Notebook.open("glaze.json")
  expect book.saved is none
  book.save("glaze.json", study)
  expect Notebook.open("glaze.json").saved == study
}

test "a file that breaks the experiment's rules is refused" {
  run_as_written()
  (right, wrong) = each(
    (`"levels":["low",`, `"levels":[`),
    (`"number":2`, `"number":1`),
    (`62.50`, `-1`),
    (`"batch":1`, `"batch":0`),
    (`"batch":1`, `"batch":1.5`),
    (`"rules":[]`, `"rules":[["high"]]`),
    (`"rules":[]`, `"rules":[[null,null,null,null,null,null,null]]`),
    (`"seed"`, `"speed"`),
  )
  Fs.files["glaze.json"] = json.encode(measured(1)).replace(right, wrong).into_bytes()
  expect Notebook.open("glaze.json") fails json.Error { .. }
}

// Returns how many results the last successful save had. The log outlives a crash.
fn confirmed_saves() -> Size {
  [3, 2, 1].first_where(count => Log.lines.any(line => line.contains("saved {count}"))) else 0
}

// Opens the notebook, and saves one more result at a time until there are three.
fn save_results() {
  var book = Notebook.open("glaze.json") catch e {
    expect e is io.Error(_)
    return
  }

  for count in confirmed_saves() + 1..=3 {
    book.save("glaze.json", measured(count)) catch e {
      expect e is io.Error(_)  // Its own failed save mustn't be taken for someone else's.
      continue
    }

    Log.line("saved {count}")
  }
}

fn results_after_power_cut() -> Size {
  Disk.restart(Sim.below(9))
  Notebook.open("glaze.json").saved?.readings().size else 0
}

test "a failing disk or a power cut loses no result that was saved" {
  simulate(() => sim.with_crashes(save_results))
  expect results_after_power_cut() >= confirmed_saves()
}

test "what a run finds after a crash during a save is kept through a power cut" {
  simulate(replay: "crash(Disk.sync_yielding, 6)", () => sim.with_crashes(save_results))
  expect results_after_power_cut() == 3
}
