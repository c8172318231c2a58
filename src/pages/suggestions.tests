import /src/driver { Driver, down }
import /src/samples { sixteen_trials, study_of }

fn open_lab() -> Driver {
  var lab = Driver.new(study_of(sixteen_trials()))
  _ = lab.open(:follow_up)
  lab
}

test "adding the tiles for everything leaves nothing mixed, and one undo takes them back" {
  var lab = open_lab()
  expect lab.press("\r").contains("14 more tiles would clear")
  expect lab.press("a").contains("Added tiles 17 to 30.")
  expect not lab.press("").contains("Impossible")
  expect lab.open(:follow_up).contains("already clear")
  expect lab.press("u").contains("AB = CE = FG") and lab.app.experiment.tiles.size == 16
}

test "one chain can be separated by itself" {
  var lab = open_lab()
  screen = lab.press("{down}\r")
  expect screen.contains("5 more tiles would clear") and screen.contains("│ AB CE FG  ")
  expect lab.press("a").contains("│ average A B C D E F G AB CE FG ")
}

test "a suggestion is dropped when the goal changes" {
  var lab = open_lab()
  expect lab.press("\r{down}a").contains("Choose what") and lab.app.experiment.tiles.size == 16
}

test "a suggestion made before a combination was forbidden can't be added" {
  var lab = open_lab()
  _ = lab.press("\r")
  _ = lab.open(:forbidden)
  _ = lab.press("n {down} \r")
  _ = lab.open(:follow_up)
  expect lab.press("a").contains("Choose what") and lab.app.experiment.tiles.size == 16

  screen = lab.press("\r")
  expect screen.contains("No allowed tiles can clear") and screen.contains("│ average A B AB  ")
}

test "with every trial forbidden, there's nothing to add" {
  var lab = open_lab()
  _ = lab.open(:forbidden)
  _ = lab.press("n \rn  \r")
  _ = lab.open(:follow_up)
  screen = lab.press("\ra")
  expect screen.contains("No allowed tiles can clear") and lab.app.experiment.tiles.size == 16
}
