// Small pieces that several pages use.
import extra/term_ui as ui
import extra/tui { Style }
import ./app { App }

pub fn heading(title: Str, color: tui.Color = :usual) {
  ui.text(title, style: Style { color, bold: true })
}

pub fn right_column(title: Str, width: Size) -> ui.TableColumn {
  ui.TableColumn { title, width: :fixed(width), align: :right }
}

// The selected cell has a mark as well as a color, for a terminal that shows no colors.
pub fn cell(text: Str, is_selected: Bool) {
  style = if is_selected { Style { color: :cyan, bold: true } } else { Style {} }
  ui.row(() => {
    ui.label(if is_selected { ">" } else { " " }, style: style, width: :fixed(1))
    ui.text(text, style: style, width: :fill)
  })
}

// A dialog that edits `app.typed`. At Enter it calls `accept`, and closes if that returns true.
pub fn ask(edit app: App, title: Str, accept: fn(edit App, Str) -> Bool) {
  ui.dialog("question", title, () => {
    if ui.text_input("answer", edit app.typed) {
      answer = copy app.typed.trim()
      if accept(edit app, answer) { app.question = none }
    }

    if ui.is_pressed(:escape, help: "cancel") { app.question = none }
  })
}
