// The frame around the pages, and the keys that work on all of them.
import extra/term_ui as ui
import extra/tui { Style }
import ./app { App }
import ./pages/tiles

// This runs again after every key, so change the state only inside a handler.
pub fn show(edit app: App) {
  ui.intercept_keys(_ => {
    app.notice.clear()
    false
  })

  tiles.show(edit app)
  if ui.is_pressed(:char('u'), help: "undo") { app.undo() }
  if ui.is_pressed(:char('q'), help: "quit") { ui.quit() }
  if not app.notice.is_empty() {
    ui.text(app.notice, style: Style { color: :yellow, bold: true })
  }

  ui.key_help()
}
