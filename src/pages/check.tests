import /src/driver { Driver, expect_paragraphs, panel_lines }
import /src/exact
import /src/experiment { Experiment }
import /src/keys { down }
import /src/samples { drawn_study, sixteen_trials, study_of, trial_of }

test "the check follows each change to the table" {
  var lab = Driver.new(study_of(sixteen_trials()))
  screen = lab.press("")
  expect screen.contains("average A B C D E F G") and screen.contains("AB = CE = FG")

  // Switching A in one tile sets AB apart from its twins, which don't involve A.
  screen_after = lab.press(" ")
  expect screen_after.contains("│ CE = FG") and not screen_after.contains("AB =")
}

test "the design is checked again without a broken tile" {
  var trials = sixteen_trials()
  trials.push(trial_of("+------"))
  var lab = Driver.new(study_of(trials))
  expect not lab.press("").contains("AB = CE = FG")
  expect lab.press("{down.repeat(16)}b").contains("AB = CE = FG")
}

test "two broken tiles leave some factors partly mixed" {
  var lab = Driver.new(study_of(sixteen_trials()))
  expect not lab.press("b").contains("Partly mixed")

  // Tiles 1 and 2 differ in A, E and G. The columns in which they agree are the ones that suffer.
  screen = lab.press("{down}b")
  expect screen.contains("│ A E G  ") and screen.contains("Partly mixed")
  expect screen.contains("│ average, B, C, D, F, AE = BC = DF, ")
    and screen.contains("│ AG = BF = CD")
}

test "one broken tile makes the factors less sure" {
  var lab = Driver.new(study_of(sixteen_trials()))
  expect lab.press("").contains("Factor error ≤ 0.50 × tile scatter")
  expect lab.press("b").contains("Factor error ≤ 0.71 × tile scatter")
}

test "the check names each effect with all of its twins and their signs" (seed: u32) {
  set_time_limit(120s)
  study = drawn_study(seed)
  trials = study.usable_trials()
  all = exact.effects_of(7, trials)
  chains = exact.chains(all, trials)
  fitted = exact.fit(all, trials, List.filled(trials.size, 0))
    .map(estimate => estimate.terms.map(term => term.0))
  apart = chains.filter(chain => fitted.has(chain.members)).map(chain => chain.first)
  clear = chains.filter(chain => chain.labels.size == 1 and apart.has(chain.first))
  shared = chains.filter(chain => chain.labels.size > 1).map(chain => chain.labels.join(" = "))
  mixed = chains.filter(chain => not apart.has(chain.first))

  var wanted = List<Text>()
  if not clear.is_empty() {
    wanted += ["Clear of all the others", clear.map(chain => chain.labels[0]).join(" ")]
  }

  if not shared.is_empty() { wanted += ["Impossible to tell apart"] + shared }
  if not mixed.is_empty() {
    wanted += ["Partly mixed with others", exact.in_one_line(mixed)]
  }

  wanted += ["Factors", "A kiln heat, B coat, C grinding, D soak, E cooling, F silica, G clay"]

  var lab = Driver.new(study, (80, 100))
  lines = panel_lines(lab.press(""), 1)

  // Beside a table with batches, the note on the factors' error wraps.
  expect_paragraphs(
    lines.filter(line => not line.contains("Factor error") and line.trim() != "scatter"),
    wanted,
  )
}

test "a batch that follows a factor is its twin, and leaves the average partly mixed" {
  (first_moved, twins) = each((2, "batch 2 = A"), (1, "batch 2 = -A"))
  var lab = Driver.new(Experiment.starter(0), (80, 40))
  for tile in first_moved..=16 by 2 { _ = lab.press_on(tile, "m2\r") }

  lines = panel_lines(lab.press(""), 1).map(line => copy line.trim())
  expect lines[..2] == ["Clear of all the others", "B C D E F G"] and lines.has(twins)
  expect lines.find("Partly mixed with others") is some(at) and lines[at + 1] == "average"
}
