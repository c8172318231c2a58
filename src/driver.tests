// Runs the view with no terminal, for the tests of each page.
import extra/term_ui as ui
import ./app { App, Page }
import ./experiment { Experiment }
import ./keys { Stray }
import ./view

pub data Driver { app: App, session: ui.Session }

pub fn Driver.new(take start: Experiment, size: (Int, Int) = (80, 24)) -> Driver {
  Driver { app: App.new(start), session: ui.Session.new(size) }
}

// Types the keys, and returns the text that's then on the screen.
pub fn Driver.press(edit self, keys: Str) -> Text {
  @session.send_keys(keys)
  frame = @session.render((edit provider) => with ui.View = edit provider { view.show(edit @app) })
  frame.text()
}

pub fn Driver.open(edit self, page: Page) -> Text { @press("{Int(page) + 1}") }

// Presses the keys on the Tiles page, with the tile at this position selected, counting from 1.
pub fn Driver.press_on(edit self, tile: Int, keys: Str) -> Text {
  _ = @open(:tiles)
  @app.tile = tile - 1
  @press(keys)
}

// Expects the open question to stay on the screen, and the experiment as it is, after each stray.
pub fn Driver.expect_ignored(edit self, strays: [Stray]) {
  expect @app.question is not none
  (question, study) = (@press(""), copy @app.experiment)
  for stray in strays {
    expect @press(stray.keys) == question and @app.experiment == study
  }
}

// Returns the lines on Estimates, with single spaces between their words.
pub fn Driver.estimates(edit self) -> List<Text> {
  panel_lines(@open(:estimates), 0).map(line => line.words().list().join(" "))
}

// Returns the lines inside one of the panels that are side by side, counting from the left.
pub fn panel_lines(screen: Str, at: Size) -> List<Text> {
  inside = screen.lines().filter_map(line => copy try line.split_text("│").get(2 * at + 1))
  inside.filter(line => not line.is_blank())
}

// Expects the lines to be just these paragraphs, which may have been wrapped at any of their
// spaces.
pub fn expect_paragraphs(lines: [Text], paragraphs: [Text]) {
  var next = 0
  for paragraph in paragraphs {
    var rest = paragraph[..]
    while not rest.is_empty() {
      line = (lines.get(next) else "").trim()
      expect line == rest.first_bytes(line.size) and not line.is_empty()
      expect line.size == rest.size or rest[line.size] == ' '
      rest = rest[line.size..].trim_start()
      next += 1
    }
  }

  expect lines[next..] == []
}
