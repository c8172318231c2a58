import /src/driver { Driver, panel_lines }
import /src/effects { Effect }
import /src/exact
import /src/experiment { Experiment }
import /src/samples { drawn_study, fired_with_heat_effect, sixteen_trials, study_of }

// Types in a gloss of 50, which heat raises by 12 and which grinding × cooling moves by 6.
fn measured_lab() -> Driver {
  var lab = Driver.new(study_of(sixteen_trials()), (80, 40))
  for levels in sixteen_trials() {
    gloss =
      50 + (if levels[0] == :high { 6 } else { -6 }) + (if levels[2] == levels[4] { 3 } else { -3 })
    _ = lab.press("\r{gloss}\r")
  }

  lab
}

test "a clear factor is credited, and twins only together" {
  var lab = measured_lab()
  screen = lab.press("2")
  lines = screen.lines()
  expect lines[2].contains("From 16 tiles. ± is a standard error, judged from 1 spare tile.")
  expect lines[3].contains("50.00 ±0.00") and lines[3].contains("average gloss")
  expect lines[4].contains("+12.00 ±0.00    ██████████ A kiln heat, 1220 °C → 1260 °C")
  expect lines[5].contains("+6.00 ±0.00    █████      AB + CE + FG together")
  expect lines[6].contains("kiln heat × coat, grinding × cooling")
}

test "a broken tile doesn't count as a gloss of zero" {
  var lab = measured_lab()
  screen = lab.press("b2")
  expect screen.contains("From 15 tiles. None is spare") and screen.contains("+12.00")
}

test "what three factors do together is credited to another effect" {
  var lab = Driver.new(Experiment.starter(0), (80, 60))
  for tile in copy lab.app.experiment.tiles {
    highs = [1, 2, 4].count(factor => tile.levels[factor] == :high)
    _ = lab.press(if highs is 1 | 3 { "\r60\r" } else { "\r50\r" })
  }

  expect lab.estimates()[2] == "+10.00 ±0.00 ██████████ A kiln heat, 1220 °C → 1260 °C"
}

test "it says so if nothing has been measured" {
  var lab = Driver.new(study_of(sixteen_trials()))
  expect lab.press("2").contains("No tile has been measured")
}

// An estimate as it's read off the screen, with its description unwrapped.
data Row { value: F64, error: F64?, has_bar: Bool, description: Text }

const description_column = 31

fn read_rows(lines: [Text]) -> List<Row> {
  var rows = List<Row>()
  for line in lines {
    cells = line.char_list().map(cell => "{cell}")
    figures = cells[..description_column].join("")
    if figures.words().first() is some(value) {
      error = figures.words().get(1)?.strip_prefix("±")?.to_float()
      rows.push(Row {
        value: value.to_float() else panic("it's a number"),
        error,
        has_bar: figures.contains("█"),
        description: "",
      })
    }

    rows[rows.size - 1].description.add(cells[description_column..].join("").trim() + " ")
  }

  rows
}

// Reads a formula such as "A - BC + 0.5 DE".
fn read_terms(formula: Str) -> Map<Text, F64> {
  var terms = Map<Text, F64>(), weight = 1.0
  for word in formula.replace("batch ", "batch_").words() {
    if word == "+" { continue }
    if word == "-" {
      weight = -weight
    } else if word.to_float() is some(size) {
      weight *= size
    } else {
      expect not terms.has(word)
      terms[word] = weight
      weight = 1.0
    }
  }

  terms
}

fn rounds_to(shown: F64?, exact_value: F64?) -> Bool {
  if shown is some(a) and exact_value is some(b) { return (a - b).abs() < 0.005001 }
  shown is none and exact_value is none
}

fn name_of(effect: Effect) -> Text {
  names = ["kiln heat", "coat", "grinding", "soak", "cooling", "silica", "clay"]
  match effect {
    :average => "average"
    :shift(batch) => "batch {batch}"
    :main(factor) => names[factor]
    :pair(first, second) => "{names[first]} × {names[second]}"
  }
}

fn expect_row(row: Row, wanted: exact.Fitted) {
  expect rounds_to(row.value, wanted.value) and rounds_to(row.error, wanted.standard_error)
  (formula, rest) = row.description.cut_text(" together ")
  expect (rest is none) == (wanted.terms.size == 1)
  names = rest else {
    effect = wanted.terms[0].0
    expect formula.starts_with(
      if effect is :average {
        "average gloss"
      } else if effect is :shift(batch) {
        "batch {batch} compared with the base"
      } else {
        "{exact.label_of(effect)} {name_of(effect)}"
      }
    )
    return
  }

  terms = read_terms(formula)
  expect terms.size == wanted.terms.size
  for (effect, weight) in wanted.terms {
    shown = terms.get(exact.label_of(effect).replace(" ", "_")) else 0.0
    expect rounds_to(shown, weight) and shown * weight > 0.0
  }

  expect names.trim().split_text(", ").map(name => copy name).sorted()
    == wanted.terms.map(term => name_of(term.0)).sorted()
}

test "each estimate is shown with every effect in it, and with their signs and weights" (
  seed: u32,
) {
  set_time_limit(120s)
  study = drawn_study(seed)
  (trials, fitted) = (exact.measured_trials(study), exact.fit_study(study))

  var lab = Driver.new(study, (80, 600))
  var lines = panel_lines(lab.open(:estimates), 0)
  if study.tiles.any(tile => tile.batch > 1 and not tile.is_broken) {
    base = trials.map(trial => trial.batch).min() else panic("some tile is measured")
    expect lines.remove(1).contains("The base is batch {base},")
  }

  rows = read_rows(lines[1..])
  expect rows.size == fitted.size
  for wanted in fitted {
    leader = exact.label_of(wanted.terms[0].0)
    row = rows.first_where(shown => shown.description.starts_with("{leader} "))
      else panic("{leader} isn't shown")
    expect_row(row, wanted)
  }

  // The average and the shifts come first, in order.
  leading = exact.effects_of(0, trials)
  for at, effect in leading {
    expect rows[at].description.starts_with("{exact.label_of(effect)} ") and not rows[at].has_bar
  }

  expect rows[leading.size..].map(row => -row.value.abs()).is_sorted()
}

test "each batch gets a shift, until its tiles break" {
  var lab = Driver.new(fired_with_heat_effect(), (80, 60))
  without = lab.estimates()
  expect not without.any(line => line.contains("batch"))

  _ = lab.press_on(1, "n")
  expect lab.app.experiment.tiles[16].batch == 1
  _ = lab.press("m2\r\r54\r")
  var top: List<Text> = [
    "From 17 tiles. ± is a standard error, judged from 1 spare tile.",
    "The base is batch 1, and the average is its own.",
    "55.00 ±0.00 average gloss",
    "+4.00 ±0.00 batch 2 compared with the base",
    "+10.00 ±0.00 ██████████ A kiln heat, 1220 °C → 1260 °C",
  ]
  expect lab.estimates()[..5] == top

  _ = lab.press_on(2, "nm5\r\r57\r")
  top[0] = top[0].replace("17", "18")
  top.insert(4, "-3.00 ±0.00 batch 5 compared with the base")
  expect lab.estimates()[..6] == top

  _ = lab.press_on(17, "b")
  expect not panel_lines(lab.press_on(18, "b"), 1).any(line => line.contains("batch"))
  expect lab.estimates() == without
}

test "a shift that's a factor's twin shares its estimate, and the factor has none of its own" {
  (first_moved, average, shift) = each(
    (1, "50.00 ±0.00 average - 0.5 A together", "+10.00 ±0.00 batch 2 + A together"),
    (0, "60.00 ±0.00 average + 0.5 A together", "-10.00 ±0.00 batch 2 - A together"),
  )
  var study = fired_with_heat_effect()
  for row in first_moved..16 by 2 { study.set_batch(row, 2, is_confirmed: true) }

  var lab = Driver.new(study, (80, 60))
  lines = lab.estimates()
  expect lines[2..6] == [average, "average, kiln heat", shift, "batch 2, kiln heat"]
  expect not lines[6..].any(line => line.words().has("A"))
}

test "the base is the lowest batch that has a measured tile" {
  var lab = Driver.new(study_of(sixteen_trials()))
  _ = lab.press("m3\r\r50\r")
  expect lab.estimates()[1] == "The base is batch 3, and the average is its own."
  expect lab.app.report.estimates.size == 1
}

test "a larger drift changes its shift, and nothing else on the page" {
  var lab = Driver.new(fired_with_heat_effect(), (80, 60))
  _ = lab.press_on(1, "nm2\r\r54\r")
  _ = lab.press_on(2, "nm2\r\r66\r")
  var lines = lab.estimates()
  expect lines[0].contains("2 spare tiles") and lines[2] == "55.00 ±0.18 average gloss"
  expect lines[3] == "+5.00 ±0.68 batch 2 compared with the base"
  expect lines.any(line => line.starts_with("0.00 ") and line.contains(" B coat, "))

  _ = lab.press_on(17, "\r74\r\r86\r")
  lines[3] = "+25.00 ±0.68 batch 2 compared with the base"
  expect lab.estimates() == lines
}
