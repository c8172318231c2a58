import /src/driver { Driver, left, panel_lines, right }
import /src/order
import /src/samples { drawn_study, sixteen_trials, study_of }

test "s shuffles again, and u brings the last order back" {
  run_as_written()  // Otherwise the new seed may be chosen to be the old one.
  var lab = Driver.new(study_of(sixteen_trials()))
  first = lab.open(:order)
  expect first.contains("Step  Tile  kiln heat") and first.count("1260 °C") == 8
  expect lab.press("s") != first
  _ = lab.press("u")
  expect lab.open(:order) == first  // That key clears the notice about the undo.
}

test "a sheet that's too wide scrolls sideways" {
  var lab = Driver.new(study_of(sixteen_trials()), (40, 24))
  expect not lab.open(:order).contains("clay")
  expect lab.press(right.repeat(5)).contains("clay")
  expect lab.press(left.repeat(9)).contains("Step")
}

test "the page shows every line of the sheet" (seed: u32) {
  study = drawn_study(seed, share_measured: 0.2)
  var lab = Driver.new(study, (140, 40))
  expect panel_lines(lab.open(:order), 0).map(line => copy line.trim_end()) == order.sheet(study)
}

test "the page isn't left blank when the sheet gets narrower" {
  var lab = Driver.new(study_of(sixteen_trials()[..1]), (40, 24))
  _ = lab.press("4{right.repeat(5)}1\r50\r")
  expect lab.open(:order).contains("No tiles are waiting to be made.")
}
