// Runs the view with no terminal, for the tests of each page.
import extra/term_ui as ui
import ./app { App, Page }
import ./experiment { Experiment }
import ./view

pub const up = "\x1b[A"
pub const down = "\x1b[B"
pub const right = "\x1b[C"
pub const left = "\x1b[D"
pub const escape = "\x1b"

pub data Driver { app: App, session: ui.Session }

pub fn Driver.new(take start: Experiment, size: (Int, Int) = (80, 24)) -> Driver {
  Driver { app: App.new(start), session: ui.Session.new(size) }
}

// Types the keys, and returns the text that's then on the screen.
pub fn Driver.press(edit self, keys: Str) -> Text {
  @session.send_keys(keys)
  frame = @session.render((edit provider) => with ui.View = edit provider { view.show(edit @app) })
  frame.text()
}

pub fn Driver.open(edit self, page: Page) -> Text { @press("{Int(page) + 1}") }
