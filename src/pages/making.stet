// The order for making the tiles.
import extra/term_ui as ui
import extra/tui
import /src/app { App }
import /src/order

const sideways_step = 8

pub fn show(edit app: App) {
  lines = order.sheet(app.experiment)
  ui.panel("Make the tiles in this order", height: :fill, () => {
    ui.label(lines[0], style: tui.Style { bold: true }, first_column: app.sheet_column)
    ui.scroll_list(
      "order",
      lines.size - 1,
      at => ui.label(lines[at + 1], first_column: app.sheet_column),
    )
  })

  if ui.is_pressed(:left) { app.sheet_column = max(app.sheet_column - sideways_step, 0) }
  if ui.is_pressed(:right)
      and lines.any(line => line.char_count() > app.sheet_column + sideways_step) {
    app.sheet_column += sideways_step
  }

  if ui.is_pressed(:char('s'), help: "shuffle again") {
    seed = order.new_seed()
    _ = app.change((edit study) => study.reshuffle(seed))
  }

  if ui.is_pressed(:char('p'), help: "print and quit") {
    app.wants_sheet = true
    ui.quit()
  }
}
