// The frame around the pages, and the keys that work on all of them.
import extra/term_ui as ui
import extra/tui { Style }
import ./app { App, Page }
import ./pages/estimates
import ./pages/factors
import ./pages/follow_up
import ./pages/forbidden
import ./pages/order
import ./pages/tiles

// This runs again after every key, so change the state only inside a handler.
pub fn show(edit app: App) {
  ui.intercept_keys(_ => {
    app.notice.clear()
    false
  })

  page_bar(edit app)
  match app.page {
    :tiles => tiles.show(edit app)
    :estimates => estimates.show(edit app)
    :follow_up => follow_up.show(edit app)
    :order => order.show(edit app)
    :factors => factors.show(edit app)
    :forbidden => forbidden.show(edit app)
  }

  if ui.is_pressed(:char('u'), help: "undo") { app.undo() }
  if ui.is_pressed(:char('r'), help: "redo") { app.redo() }
  if ui.is_pressed(:char('q'), help: "quit") { ui.quit() }
  if not app.notice.is_empty() {
    ui.text(app.notice, style: Style { color: :yellow, bold: true })
  }

  for warning in [app.failed_save_warning, app.changed_file_warning] {
    if not warning.is_empty() { ui.text(warning, style: Style { color: :red, bold: true }) }
  }

  ui.key_help()
}

fn page_bar(edit app: App) {
  ui.row(() => {
    for at, page in Page.all {
      is_open = page == app.page
      title = if is_open { "[{at + 1} {page.title}]" } else { " {at + 1} {page.title} " }
      ui.label(title, style: Style { bold: is_open, color: if is_open { :cyan } else { :usual } })
      if ui.is_pressed(:char(Char("123456789"[at]))) { app.open_page(page) }
    }
  })
}
