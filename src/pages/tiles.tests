import /src/driver { Driver, left, right, up }
import /src/experiment { Experiment }

test "Space switches the selected factor of the selected tile" {
  var lab = Driver.new(Experiment.glaze_study())
  screen = lab.press("nn{right}{right}{left} ")
  expect screen.contains("1  -  -  -  -  -  -  -") and screen.contains("2  - >+  -  -  -  -  -")
  expect screen.contains("B coat: thick")
}

test "a new tile copies the selected one, and deleting one doesn't renumber the others" {
  var lab = Driver.new(Experiment.glaze_study())
  expect lab.press("n nn{up}d").contains("3 >+  -")
  expect lab.app.experiment.tiles.map(tile => tile.number) == [1, 3]
}

test "a narrow table follows the selected factor" {
  var lab = Driver.new(Experiment.glaze_study(), (40, 24))
  expect lab.press("n{right.repeat(9)}").contains("Tile  D  E  F  G")
}
