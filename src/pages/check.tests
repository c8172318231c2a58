import /src/driver { Driver, down }
import /src/samples { sixteen_trials, study_of, trial_of }

test "the check follows each change to the table" {
  var lab = Driver.new(study_of(sixteen_trials()))
  screen = lab.press("")
  expect screen.contains("average A B C D E F G") and screen.contains("AB = CE = FG")

  // Switching A in one tile sets AB apart from its twins, which don't involve A.
  screen_after = lab.press(" ")
  expect screen_after.contains("│ CE = FG") and not screen_after.contains("AB =")
}

test "the design is checked again without a broken tile" {
  var trials = sixteen_trials()
  trials.push(trial_of("+------"))
  var lab = Driver.new(study_of(trials))
  expect not lab.press("").contains("AB = CE = FG")
  expect lab.press("{down.repeat(16)}b").contains("AB = CE = FG")
}
