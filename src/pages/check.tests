import /src/driver { Driver, down }
import /src/samples { sixteen_trials, study_of, trial_of }

test "the check follows each change to the table" {
  var lab = Driver.new(study_of(sixteen_trials()))
  screen = lab.press("")
  expect screen.contains("average A B C D E F G") and screen.contains("AB = CE = FG")

  // Switching A in one tile sets AB apart from its twins, which don't involve A.
  screen_after = lab.press(" ")
  expect screen_after.contains("│ CE = FG") and not screen_after.contains("AB =")
}

test "the design is checked again without a broken tile" {
  var trials = sixteen_trials()
  trials.push(trial_of("+------"))
  var lab = Driver.new(study_of(trials))
  expect not lab.press("").contains("AB = CE = FG")
  expect lab.press("{down.repeat(16)}b").contains("AB = CE = FG")
}

test "two broken tiles leave some factors partly mixed" {
  var lab = Driver.new(study_of(sixteen_trials()))
  expect not lab.press("b").contains("Partly mixed")

  // Tiles 1 and 2 differ in A, E and G. The columns in which they agree are the ones that suffer.
  screen = lab.press("{down}b")
  expect screen.contains("│ A E G  ") and screen.contains("Partly mixed")
  expect screen.contains("│ average B C D F AE=BC=DF AG=BF=CD ")
}

test "one broken tile makes the factors less sure" {
  var lab = Driver.new(study_of(sixteen_trials()))
  expect lab.press("").contains("Factor error ≤ 0.50 × tile scatter")
  expect lab.press("b").contains("Factor error ≤ 0.71 × tile scatter")
}
