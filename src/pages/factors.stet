// The factors' names, and what low and high mean for each.
import extra/term_ui as ui
import /src/app { App, Field }
import /src/experiment { Factor }
import /src/trial { factor_letter }
import /src/widgets { ask, cell, confirm_keys, heading, right_column }

const columns = [
  right_column("", 2),
  ui.TableColumn { title: " Factor" },
  ui.TableColumn { title: " Low (-)" },
  ui.TableColumn { title: " High (+)" },
]

pub fn show(edit app: App) {
  ui.panel("Factors", height: :fill, () => factor_table(edit app))

  at = app.factor
  if ui.is_pressed(:left) {
    app.field = if app.field == :high { :low } else { :name }
  }

  if ui.is_pressed(:right) {
    app.field = if app.field == :name { :low } else { :high }
  }

  if ui.is_pressed(:enter, help: "edit") { app.ask(:factor_field, field_text(app, at, app.field)) }
  if ui.is_pressed(:char('n'), help: "new") { app.ask(:new_factor) }
  if ui.is_pressed(:char('d'), help: "delete") { delete_factor(edit app) }

  if app.question is :new_factor { ask(edit app, "Name of the new factor", add_factor) }
  if app.question is :factor_field { ask(edit app, field_title(app), set_field) }
  if app.question is :correction(words) { correction_dialog(edit app, words) }
  if app.question is :factor_deletion { deletion_dialog(edit app) }
}

fn factor_table(edit app: App) {
  count = app.experiment.factors.size
  app.factor = ui.table_list("factors", columns, count, app.factor, (row, column) => {
    if column == 0 { return ui.label(factor_letter(row), align: :right) }

    field = Field.all[column - 1]
    cell(field_text(app, row, field), is_selected: row == app.factor and field == app.field)
  })
}

fn field_text(app: App, at: Size, field: Field) -> Text {
  factor = app.experiment.factors[at]
  match field {
    :name => factor.name
    :low => factor.low
    :high => factor.high
  }
}

fn field_title(app: App) -> Text { "{app.field.title} of factor {factor_letter(app.factor)}" }

// Returns the selected factor, with these words in the selected field.
fn reworded(app: App, words: Str) -> Factor {
  var factor = app.experiment.factors[app.factor]
  match app.field {
    :name => factor.name = words
    :low => factor.low = words
    :high => factor.high = words
  }

  factor
}

fn set_field(edit app: App, answer: Str) -> Bool {
  (at, factor) = (app.factor, reworded(app, answer))
  if app.experiment.wording_refusal(at, factor) is some(refusal) {
    app.notice = refusal.message
    return false
  }

  if app.experiment.count_reworded(at, factor) > 0 {
    app.ask(:correction(words: answer))
    return false
  }

  app.change((edit study) => study.rename_factor(at, factor))
}

fn correction_dialog(edit app: App, words: Str) {
  (at, factor) = (app.factor, reworded(app, words))
  count = app.experiment.count_reworded(at, factor)
  ui.dialog("correction", field_title(app), () => {
    ui.text("Old: {field_text(app, at, app.field)}")
    ui.text("New: {words}")
    heading("These words describe {count.with_noun("fired tile")}.", :yellow)
    ui.text("This is only for correcting a slip.")
    ui.text("A new setting needs a new experiment.")
    _ = confirm_keys(edit app, "correct the slip", (edit study) => study.correct_factor(at, factor))
  })
}

fn delete_factor(edit app: App) {
  at = app.factor
  if app.experiment.count_fired() > 0 and app.experiment.removal_refusal(at) is none {
    return app.ask(:factor_deletion)
  }

  _ = app.change((edit study) => study.remove_factor(at))
}

fn deletion_dialog(edit app: App) {
  at = app.factor
  count = app.experiment.count_fired()
  ui.dialog("deletion", "Delete factor {factor_letter(at)}", () => {
    ui.text("Factor: {app.experiment.factors[at].name}")
    heading("{count.with_noun("fired tile")} would lose the record of this setting.", :yellow)
    _ = confirm_keys(edit app, "delete", (edit study) => study.remove_factor(at))
  })
}

fn add_factor(edit app: App, name: Str) -> Bool {
  is_added = app.change((edit study) => study.add_factor(Factor { name, low: "low", high: "high" }))
  if is_added { app.factor = app.experiment.factors.size - 1 }
  is_added
}
