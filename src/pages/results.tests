import /src/driver { Driver }
import /src/samples { sixteen_trials, study_of }

// Types in a gloss of 50, which heat raises by 12 and which grinding × cooling moves by 6.
fn measured_lab() -> Driver {
  var lab = Driver.new(study_of(sixteen_trials()), (80, 40))
  for levels in sixteen_trials() {
    gloss =
      50 + (if levels[0] == :high { 6 } else { -6 }) + (if levels[2] == levels[4] { 3 } else { -3 })
    _ = lab.press("\r{gloss}\r")
  }

  lab
}

test "a clear factor is credited, and twins only together" {
  var lab = measured_lab()
  screen = lab.press("2")
  lines = screen.lines()
  expect lines[2].contains("From 16 tiles. ± is a standard error, judged from 1 spare tile.")
  expect lines[3].contains("50.00 ±0.00") and lines[3].contains("average gloss")
  expect lines[4].contains("+12.00 ±0.00    ██████████ A kiln heat, 1220 °C → 1260 °C")
  expect lines[5].contains("+6.00 ±0.00    █████      AB + CE + FG together")
  expect lines[6].contains("kiln heat × coat, grinding × cooling")
}

test "a broken tile doesn't count as a gloss of zero" {
  var lab = measured_lab()
  screen = lab.press("b2")
  expect screen.contains("From 15 tiles. None is spare") and screen.contains("+12.00")
}

test "it says so if nothing has been measured" {
  var lab = Driver.new(study_of(sixteen_trials()))
  expect lab.press("2").contains("No tile has been measured")
}
