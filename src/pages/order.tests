import extra/tui
import /src/driver { Driver, panel_lines }
import /src/keys { left, right }
import /src/order
import /src/samples { drawn_study, sixteen_trials, study_of }

test "s shuffles again, and u brings the last order back" {
  run_as_written()  // Otherwise the new seed may be chosen to be the old one.
  var lab = Driver.new(study_of(sixteen_trials()))
  first = lab.open(:order)
  expect first.contains("Step  Tile  kiln heat") and first.count("1260 °C") == 8
  expect lab.press("s") != first
  _ = lab.press("u")
  expect lab.open(:order) == first  // That key clears the notice about the undo.
}

test "a sheet that's too wide scrolls sideways" {
  var lab = Driver.new(study_of(sixteen_trials()), (40, 24))
  expect not lab.open(:order).contains("clay")
  expect lab.press(right.repeat(5)).contains("clay")
  expect lab.press(left.repeat(9)).contains("Step")
}

test "the page shows every line of the sheet" (seed: u32) {
  study = drawn_study(seed, share_measured: 0.2)
  var lab = Driver.new(study, (140, 40))
  expect panel_lines(lab.open(:order), 0).map(line => copy line.trim_end()) == order.sheet(study)
}

test "the page isn't left blank when the sheet gets narrower" {
  var lab = Driver.new(study_of(sixteen_trials()[..1]), (40, 24))
  _ = lab.press("4{right.repeat(5)}1\r50\r")
  expect lab.open(:order).contains("No tiles are waiting to be made.")
}

type Step = scroll_left | scroll_right | delete_factor | break_tile | resize(u8)
type Steps = List<Step> where it.size <= 12

test "a sheet that fits is shown whole, and a wider one fills the page and scrolls to its end" (
  steps: Steps,
) {
  var width = 40, lab = Driver.new(study_of(sixteen_trials()[..1]), (width, 24))
  _ = lab.open(:order)
  for step in steps {
    if step is :resize(extra) {
      width = 30 + extra % 70
      lab.session.resize((width, 24))
    }

    screen = lab.press(match step {
      :scroll_left => left
      :scroll_right => right.repeat(3)
      :delete_factor => "5dy4"
      :break_tile => "1b4"
      :resize(_) => ""
    })

    // The borders and the scroll bar take three columns.
    heading = order.sheet(lab.app.experiment)[0]
    shown = (panel_lines(screen, 0).first() else "").trim_end()
    if tui.display_width(heading) <= width - 3 {
      expect shown == heading
    } else {
      expect tui.display_width(shown) >= width - 3
    }
  }

  ending = copy order.sheet(lab.app.experiment)[0].last_bytes(5)
  expect lab.press(right.repeat(12)).contains(ending)
}
