import ./driver { Driver }
import ./experiment { Experiment }
import ./samples { study_with_factors }

test "u takes back one change at a time" {
  var lab = Driver.new(Experiment.glaze_study())
  expect lab.press("n ").contains("kiln heat: 1260 °C")
  expect lab.press("u").contains("kiln heat: 1220 °C")
  expect lab.press("uu").contains("There's nothing to undo.")
  expect lab.app.experiment == Experiment.glaze_study()
  expect not lab.press("n").contains("nothing to undo")
}

test "a result that's undone from another page is announced, and r brings it back" {
  var lab = Driver.new(Experiment.starter(0))
  expect lab.press("\r62.5\r2u").contains("Took back the last change")
  expect lab.press("r").contains("62.50")
  expect lab.press("u1br").contains("There's nothing to redo.")
}

// Returns each measured tile's number and gloss.
fn measurements(study: Experiment) -> List<Text> {
  study.tiles.filter_map(tile => "{tile.number}: {try tile.gloss}")
}

test "no keys break the screen, and only x, Enter, u and r change a gloss" (
  choices: List<u8>,
  width: u8,
  height: u8,
) {
  set_time_limit(120s)
  var lab = Driver.new(study_with_factors(3), (width % 100, height % 30))
  _ = lab.press("l\r\r50\r\r60\r")
  for choice in choices.first_items(60) {
    events = lab.session.active_events()
    event = events[choice % events.size]
    before = measurements(lab.app.experiment)
    lab.session.send_event(event)
    _ = lab.press("")
    if event is not :key(:char('x' | 'u' | 'r') | :enter, _) {
      expect measurements(lab.app.experiment) == before
    }
  }
}
