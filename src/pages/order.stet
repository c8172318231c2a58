// The order for making the tiles.
import extra/term_ui as ui
import extra/tui
import /src/app { App }
import /src/order
import /src/widgets { hidden_factors, scroll_bar_width }

const sideways_step = 8

pub fn show(edit app: App) {
  ui.panel("Make the tiles in this order", height: :fill, () => {
    ui.with_size((width, _) => sheet(edit app, width))
  })

  if ui.is_pressed(:char('s'), help: "shuffle again") {
    seed = order.new_seed()
    _ = app.change((edit study) => study.reshuffle(seed))
  }

  if ui.is_pressed(:char('p'), help: "print and quit") {
    app.wants_sheet = true
    ui.quit()
  }
}

fn sheet(edit app: App, width: Size) {
  lines = order.sheet(app.experiment)

  // The sheet or the terminal may have changed since she scrolled.
  widest = lines.map(line => tui.display_width(line)).max() else panic("a sheet has a line")
  furthest = max(widest + scroll_bar_width - width, 0)
  first_column = min(app.sheet_column, furthest)
  ui.label(lines[0], style: tui.Style { bold: true }, first_column: first_column)
  ui.scroll_list("order", lines.size - 1, at => ui.label(lines[at + 1], first_column: first_column))
  if furthest > 0 {
    hint_at_hidden(order.factor_spans(app.experiment), first_column, width)
  }

  if ui.is_pressed(:left) { app.sheet_column = max(first_column - sideways_step, 0) }
  if ui.is_pressed(:right) {
    app.sheet_column = min(first_column + sideways_step, furthest)
  }
}

// A factor counts as hidden unless all of it is in sight.
fn hint_at_hidden(spans: [(Int, Int)], start: Size, width: Size) {
  end = start + width - scroll_bar_width
  rest = spans.filter(span => span.0 >= start)

  // A row that goes on past the end loses its last character to an ellipsis.
  is_cut = rest.any(span => span.1 > end)
  right = if is_cut { rest.count(span => span.1 >= end) } else { 0 }
  hidden_factors(left: spans.size - rest.size, right: right, width: width)
}
