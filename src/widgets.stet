// Small pieces that several pages use.
import extra/term_ui as ui
import extra/tui { Style }
import ./app { App, Outcome }

pub const scroll_bar_width = 1
const no_break_space = "\u{a0}"

pub fn heading(title: Str, color: tui.Color = :usual) {
  ui.text(title, style: Style { color, bold: true })
}

// A paragraph that names effects. A shift's name has a space in it, where it mustn't wrap.
pub fn effect_names(names: Str) {
  unbroken = names.replace("batch ", "batch{no_break_space}")
  if unbroken == names { return ui.text(names) }
  ui.with_size(height: :fit, (width, _) => {
    for row in tui.wrap([tui.Run { text: unbroken }], max(width, 1)) {
      ui.text(row.map(run => run.text).join("").replace(no_break_space, " ").trim_end())
    }
  })
}

pub fn right_column(title: Str, width: Size) -> ui.TableColumn {
  ui.TableColumn { title, width: :fixed(width), align: :right }
}

// The selected cell has a mark as well as a color, for a terminal that shows no colors.
pub fn cell(text: Str, is_selected: Bool) {
  style = if is_selected { Style { color: :cyan, bold: true } } else { Style {} }
  ui.row(() => {
    ui.label(if is_selected { ">" } else { " " }, style: style, width: :fixed(1))
    ui.text(text, style: style, width: :fill)
  })
}

// Says how many factors are out of sight on each side, if any are. A hint that wrapped would crowd
// the tiles out of a small terminal, so this uses the longest wording that fits in the width.
pub fn hidden_factors(left: Size, right: Size, width: Size) {
  for (count, side) in [(left, "left"), (right, "right")] {
    if count == 0 { continue }
    wordings: List<Text> = ["Factors: {count} more to the {side}", "{count} more to the {side}"]
    hint = wordings.first_where(text => text.size <= width) else "{count} more {side}"
    ui.text(hint, style: Style { color: :yellow })
  }
}

// Returns the selected position. A list scrolls by whole items, so a paragraph that's taller than
// the list gets a scroll of its own, which Tab goes to.
pub fn paragraph_list(name: Str, paragraphs: [Text], selected: Size) -> Size {
  var chosen = selected
  ui.with_size((width, height) => {
    chosen = ui.list(name, paragraphs.size, selected, at => {
      rows = tui.wrap([tui.Run { text: paragraphs[at] }], max(width - scroll_bar_width, 1))
      if rows.size <= height { return ui.text(paragraphs[at]) }
      ui.scroll("{name} {at}", height: :fixed(height), () => ui.text(paragraphs[at]))
    })
  })

  chosen
}

// A dialog that edits `app.typed`. At Enter it calls `accept`, and closes if that made a change.
pub fn text_dialog(edit app: App, title: Str, accept: fn(edit App, Str) -> Outcome) {
  ui.dialog("question", title, () => {
    if ui.text_input("answer", edit app.typed) {
      answer = copy app.typed.trim()
      if accept(edit app, answer) == :made { app.question = none }
    }

    if ui.is_pressed(:escape, help: "cancel") { app.question = none }
  })
}

// The keys of a dialog that asks her to confirm a change, which only `y` does. Enter does nothing,
// since it may be the key that opened the dialog.
pub fn confirm_keys(edit app: App, help: Str) {
  if ui.is_pressed(:char('y'), help: help) { app.confirm() }
  if ui.is_pressed(:char('n'), help: "cancel") { app.question = none }
  if ui.is_pressed(:escape, help: "cancel") { app.question = none }
}
