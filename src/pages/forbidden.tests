import /src/driver { Driver }
import /src/experiment { Experiment, Factor }
import /src/keys { down, escape, forbid_hot_and_thick, forbid_hot_and_thin }
import /src/samples { sixteen_trials, study_of }

test "a combination can be forbidden, and allowed again" {
  var lab = Driver.new(study_of(sixteen_trials()))
  expect lab.press(forbid_hot_and_thin).contains("kiln heat: 1260 °C and coat: thin")

  // Tiles 2, 6, 10 and 14 have that combination.
  expect lab.open(:tiles).count("forbidden") == 4 and lab.app.experiment.usable_trials().size == 12
  _ = lab.open(:forbidden)
  expect lab.press("d").contains("Nothing is forbidden")
  expect lab.app.experiment == study_of(sixteen_trials())
}

test "forbidding a combination again closes the dialog, and is no change" {
  var lab = Driver.new(Experiment.starter(0))
  _ = lab.press(forbid_hot_and_thick)
  lab.app.factor = 0
  screen = lab.press(forbid_hot_and_thick)
  expect lab.app.question is none and screen.count("kiln heat: 1260 °C and coat: thick") == 1
  expect lab.app.experiment.rules.size == 1
  expect lab.press("u").contains("Nothing is forbidden")
  expect lab.press("u").contains("There's nothing to undo.")
}

test "a tile that was measured before it was forbidden still counts" {
  var lab = Driver.new(study_of(sixteen_trials()))
  _ = lab.press("{down}\r50\r")
  _ = lab.press(forbid_hot_and_thin)
  expect lab.app.experiment.usable_trials().size == 13 and lab.app.report.measured_tiles == 1
}

test "a combination of nothing is refused" {
  var lab = Driver.new(study_of([]))
  _ = lab.open(:forbidden)
  expect lab.press("n   \r").contains("Choose a level")
  expect lab.press(escape).contains("Nothing is forbidden")
}

test "a rule stays with its factors when others come and go" {
  var lab = Driver.new(study_of(sixteen_trials()))
  _ = lab.open(:forbidden)
  _ = lab.press("n{down}{down} \r")
  _ = lab.open(:factors)
  expect lab.press("d").contains("forbidden combination names")
  lab.app.factor = 0
  _ = lab.press("dnflux\r")
  expect lab.open(:forbidden).contains("│ grinding: 4 h  ")
}

test "the level that's about to be forbidden is shown, even after a long name" {
  var study = study_of([])
  name = "peak kiln temperature at the middle shelf"
  study.reword_factor(0, Factor { name, low: "cone 6", high: "cone 8" })
  var lab = Driver.new(study)
  expect lab.press("6n ").contains("cone 8")
}
