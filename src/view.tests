import ./driver { Driver }
import ./experiment { Experiment }

test "u takes back one change at a time" {
  var lab = Driver.new(Experiment.glaze_study())
  expect lab.press("n ").contains("kiln heat: 1260 °C")
  expect lab.press("u").contains("kiln heat: 1220 °C")
  expect lab.press("uu").contains("There's nothing to undo.")
  expect lab.app.experiment == Experiment.glaze_study()
  expect not lab.press("n").contains("nothing to undo")
}
