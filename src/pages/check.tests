import /src/driver { Driver }
import /src/samples { sixteen_trials, study_of }

test "the check follows each change to the table" {
  var lab = Driver.new(study_of(sixteen_trials()))
  screen = lab.press("")
  expect screen.contains("average A B C D E F G") and screen.contains("AB = CE = FG")

  // Switching A in one tile sets AB apart from its twins, which don't involve A.
  screen_after = lab.press(" ")
  expect screen_after.contains("│ CE = FG") and not screen_after.contains("AB =")
}
