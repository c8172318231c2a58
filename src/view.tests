import ./driver { Driver }
import ./experiment { Experiment }

test "u takes back one change at a time" {
  var lab = Driver.new(Experiment.glaze_study())
  expect lab.press("n ").contains("kiln heat: 1260 °C")
  expect lab.press("u").contains("kiln heat: 1220 °C")
  expect lab.press("uu").contains("There's nothing to undo.")
  expect lab.app.experiment == Experiment.glaze_study()
  expect not lab.press("n").contains("nothing to undo")
}

test "a result that's undone from another page is announced, and r brings it back" {
  var lab = Driver.new(Experiment.starter(0))
  expect lab.press("\r62.5\r2u").contains("Took back the last change")
  expect lab.press("r").contains("62.50")
  expect lab.press("u1br").contains("There's nothing to redo.")
}
