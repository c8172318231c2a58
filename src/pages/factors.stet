// The factors' names, and what low and high mean for each.
import extra/term_ui as ui
import /src/app { App, Field }
import /src/experiment { Factor }
import /src/trial { factor_letter }
import /src/widgets { ask, cell, right_column }

const columns = [
  right_column("", 2),
  ui.TableColumn { title: " Factor" },
  ui.TableColumn { title: " Low (-)" },
  ui.TableColumn { title: " High (+)" },
]

pub fn show(edit app: App) {
  ui.panel("Factors", height: :fill, () => factor_table(edit app))

  at = app.factor
  if ui.is_pressed(:left) {
    app.field = if app.field == :high { :low } else { :name }
  }

  if ui.is_pressed(:right) {
    app.field = if app.field == :name { :low } else { :high }
  }

  if ui.is_pressed(:enter, help: "edit") { app.ask(:factor_field, field_text(app, at, app.field)) }
  if ui.is_pressed(:char('n'), help: "new") { app.ask(:new_factor) }
  if ui.is_pressed(:char('d'), help: "delete") {
    _ = app.change((edit study) => study.remove_factor(at))
  }

  if app.question is :new_factor { ask(edit app, "Name of the new factor", add_factor) }
  if app.question is :factor_field {
    ask(edit app, "{app.field.title} of factor {factor_letter(at)}", set_field)
  }
}

fn factor_table(edit app: App) {
  count = app.experiment.factors.size
  app.factor = ui.table_list("factors", columns, count, app.factor, (row, column) => {
    if column == 0 { return ui.label(factor_letter(row), align: :right) }

    field = Field.all[column - 1]
    cell(field_text(app, row, field), is_selected: row == app.factor and field == app.field)
  })
}

fn field_text(app: App, at: Size, field: Field) -> Text {
  factor = app.experiment.factors[at]
  match field {
    :name => factor.name
    :low => factor.low
    :high => factor.high
  }
}

fn set_field(edit app: App, answer: Str) -> Bool {
  at = app.factor
  var factor = app.experiment.factors[at]
  match app.field {
    :name => factor.name = answer
    :low => factor.low = answer
    :high => factor.high = answer
  }

  app.change((edit study) => study.rename_factor(at, factor))
}

fn add_factor(edit app: App, name: Str) -> Bool {
  is_added = app.change((edit study) => study.add_factor(Factor { name, low: "low", high: "high" }))
  if is_added { app.factor = app.experiment.factors.size - 1 }
  is_added
}
