import json
import /src/driver { Driver, panel_lines }
import /src/experiment { Experiment }
import /src/keys {
  Stray, add_flux, add_follow_up, down, escape, forbid_hot_and_thick, left, right, up,
}
import /src/samples {
  drawn_study, fired_with_heat_effect, sixteen_trials, study_of, study_with_factors,
}

test "Space switches the selected factor of the selected tile" {
  var lab = Driver.new(Experiment.glaze_study())
  screen = lab.press("nn{right}{right}{left} ")
  expect screen.contains("1  -  -  -  -  -  -  -") and screen.contains("2  - >+  -  -  -  -  -")
  expect screen.contains("B coat: thick")
}

test "a new tile copies the selected one, and deleting one doesn't renumber the others" {
  var lab = Driver.new(Experiment.glaze_study())
  expect lab.press("n nn{up}d").contains("3 >+  -")
  expect lab.app.experiment.tiles.map(tile => tile.number) == [1, 3]
}

test "a narrow table follows the selected factor" {
  var lab = Driver.new(Experiment.glaze_study(), (60, 24))
  expect lab.press("n{right.repeat(9)}").contains("Tile  D  E  F  G")
}

test "the starter fits in 80 by 24, and an eighth factor is said to be out of sight" {
  var lab = Driver.new(Experiment.starter(0))
  screen = lab.press("")
  expect screen.contains("Tile  A  B  C  D  E  F  G") and not screen.contains("more to the")
  expect screen.contains("│   1 >-") and screen.contains("│  16  +")

  at_a = lab.press("{add_flux}1{left.repeat(7)}")
  expect at_a.contains("1 more to the right") and not at_a.contains("to the left")
  at_h = lab.press(right.repeat(7))
  expect at_h.contains("1 more to the left") and not at_h.contains("to the right")
}

test "the hints leave room for the selected tile in a small terminal" {
  var lab = Driver.new(Experiment.starter(0), (40, 12))
  screen = lab.press("{right}{right}")
  expect screen.contains("1 >-")
    and screen.contains("2 more to the left")
    and screen.contains("4 more right")
}

test "each gloss that's entered moves on to the next tile" {
  var lab = Driver.new(study_of(sixteen_trials()))
  screen = lab.press("\r62.5\r\r 0 \r")
  expect screen.contains("62.50") and screen.contains(" 0.00") and lab.app.tile == 2
  expect not panel_lines(lab.press("{up}x"), 0).any(line => line.contains(" 0.00"))
}

// High heat with a thick coat is forbidden, which flags tiles 4, 8, 12 and 16.
fn lab_with_flags() -> Driver {
  var lab = Driver.new(Experiment.starter(0))
  _ = lab.press("{forbid_hot_and_thick}1")
  lab
}

// Returns what the table has in this tile's last column.
fn Driver.last_cell(edit self, tile: Int) -> Text {
  panel_lines(@press(""), 0)[tile].words().last() else ""
}

test "glosses that are entered in a row pass over the forbidden tiles" {
  var lab = lab_with_flags()
  _ = lab.press("\r54\r\r66\r\r50\r\r56\r")
  expect [1, 2, 3, 4, 5].map(tile => lab.last_cell(tile))
    == ["54.00", "66.00", "50.00", "forbidden", "56.00"]

  _ = lab.press_on(15, "\r50\r")
  expect lab.app.tile == 14 and lab.last_cell(15) == "50.00"
  _ = lab.press(down)
  expect lab.app.tile == 15
}

test "a forbidden tile takes a gloss only once she says that she made it" {
  var lab = lab_with_flags()
  flagged = copy lab.app.experiment
  question = lab.press("{down.repeat(3)}\r62\r")
  expect question.contains("Tile 4 is forbidden.") and question.contains("Did you make it?")
  lab.expect_ignored(Stray.all)

  _ = lab.press(each("n", escape))
  expect lab.app.question is none and lab.app.experiment == flagged
  expect lab.last_cell(4) == "forbidden"

  _ = lab.press("\r62\ry")
  expect lab.last_cell(4) == "62.00" and lab.app.report.measured_tiles == 1 and lab.app.tile == 4

  for (keys, shown) in [
    ("{up}\r63\r", "63.00"),
    ("uu", "forbidden"),
    ("r", "62.00"),
    ("{up}x", "forbidden"),
    ("u", "62.00"),
  ] {
    _ = lab.press(keys)
    expect lab.app.question is none and lab.last_cell(4) == shown
  }
}

test "on any row, just a flagged tile asks first, and the selection goes on to the next unflagged" (
  seed: u32,
  choice: u8,
) {
  set_time_limit(120s)
  study = drawn_study(seed, share_measured: 0.3)
  var lab = Driver.new(study, (80, 40))
  flagged = study.tiles.map(tile => lab.last_cell(tile.number) == "forbidden")
  row = choice % study.tiles.size
  screen = lab.press_on(row + 1, "\r200\r")
  expect screen.contains("Tile {row + 1} is forbidden.") == flagged[row]
  if flagged[row] {
    expect lab.app.experiment == study
    _ = lab.press("y")
  }

  var wanted = study.tiles, selected = row
  if not wanted[row].is_broken {
    wanted[row].gloss = 200
    for later in reverse row + 1..wanted.size {
      if not flagged[later] { selected = later }
    }
  }

  expect lab.app.experiment.tiles == wanted and lab.app.tile == selected
}

test "a gloss that can't be read is refused, and can be corrected or canceled" {
  var lab = Driver.new(study_of(sixteen_trials()))
  typed = each("", "-1", "1.234", "62,5", "nan", "1e400", "9".repeat(30))
  screen = lab.press("\r{typed}\r")
  expect screen.contains("Gloss is a number") and screen.contains("Gloss of tile 1")
  expect not lab.press(escape).contains("Gloss of tile 1")
  expect lab.app.experiment == study_of(sixteen_trials())
}

test "a fired tile can't be changed or deleted" {
  var lab = Driver.new(study_of(sixteen_trials()))
  _ = lab.press(each("\r50\r{up}", "b"))
  fired = copy lab.app.experiment
  expect lab.press(each(" ", "d")).contains("has been fired") and lab.app.experiment == fired
}

test "a broken tile takes no gloss, and one marked by mistake gets its own back" {
  var lab = Driver.new(study_of(sixteen_trials()))
  expect lab.press("{down}b\r50\r").contains("can't be measured")
  expect not lab.press("b\r50\r{up}b").contains("50.00")
  expect lab.press("b").contains("50.00")
}

test "a gloss that's erased or replaced is announced, even on a broken tile" {
  var lab = Driver.new(fired_with_heat_effect())
  expect lab.press("bx").contains("Erased tile 1's gloss of 50.00. Press u to bring it back.")
  expect panel_lines(lab.press("ub"), 0)[1].contains("50.00")
  expect lab.press("{down}\r61\r")
    .contains("Replaced tile 2's gloss of 60.00 with 61.00. Press u to bring it back.")

  for keys in ["\r50\r", "nx", "\r70\r"] { expect not lab.press(keys).contains("bring it back") }
}

test "l lays out a design of the chosen size, unless a tile has been fired" {
  var lab = Driver.new(Experiment.glaze_study())
  expect lab.press("l").contains("64 tiles")
  expect lab.press("{up}\r").contains("A = BE = CF = DG") and lab.app.experiment.tiles.size == 8
  _ = lab.press("l\r")
  expect lab.app.experiment == Experiment.starter(0)
  expect lab.press("bl{up}\r").contains("can't be replaced") and lab.app.experiment.tiles.size == 16
}

test "each row of the table has its own tile's levels and result" (seed: u32) {
  study = drawn_study(seed, share_measured: 0.5)
  var lab = Driver.new(study, (80, 40))
  lines = panel_lines(lab.press(""), 0)
  for at, tile in study.tiles {
    var wanted: List<Text> = ["{tile.number}"]
    if study.tiles.any(other => other.batch > 1) { wanted.push("{tile.batch}") }
    for level in tile.levels {
      wanted.push(if level == :high { "+" } else { "-" })
    }

    if tile.is_broken {
      wanted.push("broken")
    } else if tile.gloss is some(gloss) {
      wanted.push("{gloss}")
    } else if not study.is_to_make(tile) {
      wanted.push("forbidden")
    }

    expect lines[1 + at].replace(">", "").words().map(word => copy word) == wanted
  }
}

table Step     | keys: Str {
  copy_tile    | "1n"
  delete_first | "1\x1b[Hd"
  delete_last  | "1\x1b[Fd"
  follow_up    | add_follow_up
  lay_out      | "1l\x1b[A\r"
  undo         | "u"
  redo         | "r"
  reopen       | ""
}

type Steps = List<Step> where it.size <= 12

// A version of the table, with each number that has been on a tile since it was laid out.
data Numbering { study: Experiment, used: List<Int> }

fn numbers(study: Experiment) -> List<Int> { study.tiles.map(tile => tile.number) }

test "each new tile gets the number after the highest that the table has had" (steps: Steps) {
  set_time_limit(120s)
  var start = study_with_factors(3)
  start.lay_out(4)
  var lab = Driver.new(start), current = 0
  var versions = List.filled(1, Numbering { study: start, used: numbers(start) })

  // Whatever the steps leave, the next number is checked too.
  for step in steps + [Step.delete_last, Step.copy_tile] {
    was = copy versions[current]
    _ = lab.press(step.keys)
    study = copy lab.app.experiment
    match step {
      :undo => current = max(current - 1, 0)
      :redo => current = min(current + 1, versions.size - 1)
      :reopen => {
        lab = Driver.new(json.decode_saved<Experiment>(json.encode(study)))
        (versions, current) = ([was], 0)
      }
      else => if study != was.study {
        kept = if step == :lay_out { List<Int>() } else { numbers(was.study) }
        used = if step == :lay_out { List<Int>() } else { was.used }
        added = numbers(study).filter(number => not kept.has(number))
        expect added == List.filled_by(added.size, at => (used.max() else 0) + 1 + at)
        current += 1
        versions.truncate(current)
        versions.push(Numbering { study, used: used + added })
      }
    }

    expect lab.app.experiment == versions[current].study
  }
}

test "with no tile number left, a and n say so and add nothing" {
  last = Int.max_value()
  file = json.encode(Experiment.starter(0)).replace(`"number":16`, `"number":` + "{last - 1}")
  study = json.decode_saved<Experiment>(file)
  var lab = Driver.new(study)
  expect lab.press("3\r").contains("14 more tiles")
  expect lab.press("a").contains("no tile number left") and lab.app.experiment == study
  expect lab.press("u").contains("There's nothing to undo.")

  _ = lab.press("1n")
  expect numbers(lab.app.experiment) == numbers(study) + [last]
  expect lab.press("n").contains("no tile number left")
  expect numbers(lab.app.experiment) == numbers(study) + [last]
}

fn batches(study: Experiment) -> List<Int> { study.tiles.map(tile => tile.batch) }

test "m moves an unfired tile at once, n copies its batch, and a new layout is all batch 1" {
  var lab = Driver.new(Experiment.glaze_study())
  _ = lab.press("nnm 12 \rn{up}{up}n")
  expect batches(lab.app.experiment) == [1, 12, 12, 1]
  _ = lab.press("l\r")
  expect batches(lab.app.experiment) == List.filled(16, 1)
}

test "a batch that isn't a whole number from 1 up is refused" {
  var lab = Driver.new(fired_with_heat_effect())
  typed = each("0", "1.5", "", "-2", "2.0", "1e1", "2 3", "two", "9".repeat(19), "9".repeat(30))
  screen = lab.press("m{typed}\r")
  expect screen.contains("A batch is a whole number") and screen.contains("Batch of tile 1")
  _ = lab.press(escape)
  expect lab.app.question is none and lab.app.experiment == fired_with_heat_effect()
}

test "moving a fired tile shows both batches and waits for y, and u takes it back" {
  var lab = Driver.new(fired_with_heat_effect())
  _ = lab.press("m1\r")
  expect lab.app.question is none and not lab.app.has_made_changes()

  question = lab.press("m2\r")
  expect question.contains("Old: batch 1") and question.contains("New: batch 2")
  lab.expect_ignored(Stray.all)

  _ = lab.press(each(escape, "n"))
  expect lab.app.question is none and lab.app.experiment == fired_with_heat_effect()

  _ = lab.press("m2\ry")
  var moved = fired_with_heat_effect().tiles
  moved[0].batch = 2
  expect lab.app.experiment.tiles == moved
  _ = lab.press("u")
  expect lab.app.experiment == fired_with_heat_effect()
  _ = lab.press("r")
  expect lab.app.experiment.tiles == moved
}

test "a broken tile counts as fired when it's moved" {
  var lab = Driver.new(Experiment.starter(0))
  expect lab.press("bm3\r").contains("New: batch 3") and not lab.app.experiment.has_batches()
}

test "the starter still fits in 80 by 24 with its batches, which show only once there are any" {
  var lab = Driver.new(Experiment.starter(0))
  expect not lab.press("").contains("Batch")

  batch = each("2", "1234567", "{Int.max_value()}")
  screen = lab.press("m{batch}\r")
  expect screen.contains("Batch  A  B  C  D  E  F  G     Gloss") and not screen.contains("more to")
  rows = panel_lines(screen, 0).map(line => line.words().list().join(" "))
  expect rows[1].starts_with("1 {batch} >-") and rows[16].starts_with("16 1 +")
  expect not lab.press("u").contains("Batch")
}
