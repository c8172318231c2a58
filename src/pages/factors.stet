// The factors' names, and what low and high mean for each.
import extra/term_ui as ui
import /src/app { App, Field, Outcome }
import /src/experiment { Factor }
import /src/trial { factor_letter }
import /src/widgets { cell, confirm_keys, heading, right_column, text_dialog }

const columns = [
  right_column("", 2),
  ui.TableColumn { title: " Factor" },
  ui.TableColumn { title: " Low (-)" },
  ui.TableColumn { title: " High (+)" },
]

pub fn show(edit app: App) {
  ui.panel("Factors", height: :fill, () => factor_table(edit app))

  if ui.is_pressed(:left) {
    app.field = if app.field == :high { :low } else { :name }
  }

  if ui.is_pressed(:right) {
    app.field = if app.field == :name { :low } else { :high }
  }

  if ui.is_pressed(:enter, help: "edit") {
    app.open_question(:factor_field, field_text(app.experiment.factors[app.factor], app.field))
  }

  if ui.is_pressed(:char('n'), help: "new") { app.open_question(:new_factor) }
  if ui.is_pressed(:char('d'), help: "delete") { _ = app.attempt(:factor_removal(app.factor)) }

  if app.question is :new_factor { text_dialog(edit app, "Name of the new factor", add_factor) }
  if app.question is :factor_field { text_dialog(edit app, field_title(app), set_field) }
  if app.question is :confirmation(:wording(at, factor)) { confirm_wording(edit app, at, factor) }
  if app.question is :confirmation(:factor_removal(at)) { confirm_removal(edit app, at) }
}

fn factor_table(edit app: App) {
  count = app.experiment.factors.size
  app.factor = ui.table_list("factors", columns, count, app.factor, (row, column) => {
    if column == 0 { return ui.label(factor_letter(row), align: :right) }

    field = Field.all[column - 1]
    text = field_text(app.experiment.factors[row], field)
    cell(text, is_selected: row == app.factor and field == app.field)
  })
}

fn field_text(factor: Factor, field: Field) -> Text {
  match field {
    :name => factor.name
    :low => factor.low
    :high => factor.high
  }
}

fn field_title(app: App) -> Text { "{app.field.title} of factor {factor_letter(app.factor)}" }

// Returns the selected factor, with these words in the selected field.
fn reworded(app: App, words: Str) -> Factor {
  var factor = app.experiment.factors[app.factor]
  match app.field {
    :name => factor.name = words
    :low => factor.low = words
    :high => factor.high = words
  }

  factor
}

fn set_field(edit app: App, answer: Str) -> Outcome {
  app.attempt(:wording(app.factor, reworded(app, answer)))
}

fn confirm_wording(edit app: App, at: Size, factor: Factor) {
  count = app.experiment.count_reworded(at, factor)
  ui.dialog("confirm wording", field_title(app), () => {
    ui.text("Old: {field_text(app.experiment.factors[at], app.field)}")
    ui.text("New: {field_text(factor, app.field)}")
    heading("These words describe {count.with_noun("fired tile")}.", :yellow)
    ui.text("This is only for correcting a slip.")
    ui.text("A new setting needs a new experiment.")
    confirm_keys(edit app, "correct the slip")
  })
}

fn confirm_removal(edit app: App, at: Size) {
  count = app.experiment.count_fired()
  ui.dialog("confirm removal", "Delete factor {factor_letter(at)}", () => {
    ui.text("Factor: {app.experiment.factors[at].name}")
    heading("{count.with_noun("fired tile")} would lose the record of this setting.", :yellow)
    confirm_keys(edit app, "delete")
  })
}

fn add_factor(edit app: App, name: Str) -> Outcome {
  outcome = app.change((edit study) => study.add_factor(Factor { name, low: "low", high: "high" }))
  if outcome == :made { app.factor = app.experiment.factors.size - 1 }
  outcome
}
