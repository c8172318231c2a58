// The table of tiles.
import extra/term_ui as ui
import extra/tui { Style }
import /src/app { App }
import /src/experiment { Experiment, Tile }
import /src/trial { Level, factor_letter }
import /src/widgets { cell, hidden_factors, right_column }
import ./check
import ./tile_dialogs

const number_width = 4
const level_width = 2
const gloss_width = 9
const batch_heading = "Batch"

pub fn show(edit app: App) {
  ui.with_size((width, _) => panels(edit app, width))

  if ui.is_pressed(:left) and app.factor > 0 { app.factor -= 1 }
  if ui.is_pressed(:right) and app.factor + 1 < app.experiment.factors.size { app.factor += 1 }
  if not app.experiment.tiles.is_empty() { selected_tile_keys(edit app) }
  if ui.is_pressed(:char('n'), help: "new") { add_tile(edit app) }
  if ui.is_pressed(:char('l'), help: "lay out") { app.open_question(:layout(selected: 1)) }
  tile_dialogs.show(edit app)
}

// The batches take their room from the check, so that they hide no factor.
fn panels(edit app: App, whole_width: Size) {
  extra = batch_room(app.experiment)
  table_width: ui.Length = if extra == 0 { :fill } else { :fixed(whole_width.ceil_div(2) + extra) }
  ui.row(height: :fill, () => {
    ui.panel("Tiles", width: table_width, () => {
      ui.with_size((width, _) => tile_table(edit app, width))
      ui.text(selected_cell(app), style: Style { color: :cyan })
    })

    check.show(app)
  })
}

// Returns the width of the column of batches with the gap before it, or 0 if it isn't shown.
fn batch_room(study: Experiment) -> Size {
  if not study.has_batches() { return 0 }
  1 + max(batch_heading.size, "{study.highest_batch()}".size)
}

fn selected_tile_keys(edit app: App) {
  (row, factor) = (app.tile, app.factor)
  if ui.is_pressed(:char(' '), help: "high/low") {
    _ = app.change((edit study) => study.flip(row, factor))
  }

  if ui.is_pressed(:enter, help: "gloss") { app.open_question(:gloss) }
  if ui.is_pressed(:char('x'), help: "erase gloss") {
    _ = app.change((edit study) => study.set_gloss(row, none))
  }

  if ui.is_pressed(:char('b'), help: "broken") {
    _ = app.change((edit study) => study.toggle_broken(row))
  }

  if ui.is_pressed(:char('m'), help: "batch") { app.open_question(:batch) }
  if ui.is_pressed(:char('d'), help: "delete") {
    _ = app.change((edit study) => study.remove_tile(row))
  }
}

// The new tile starts as a copy of the selected one, so that it's easy to make a tile again.
fn add_tile(edit app: App) {
  all_low = List.filled(app.experiment.factors.size, Level.low)
  selected: read Tile? = app.experiment.tiles.get(app.tile)
  (levels, batch) = (selected?.levels else all_low, selected?.batch else 1)
  if app.change((edit study) => study.add_tile(levels, batch)) != :made { return }

  app.tile = app.experiment.tiles.size - 1
  if app.experiment.is_batch_fired(batch) {
    number = app.experiment.tiles[app.tile].number
    app.notice =
      "Batch {batch} is already fired. If tile {number} will be fired later, use m to move it."
  }
}

// Shows as many factors as fit in this width, with the selected one among them.
fn tile_table(edit app: App, width: Size) {
  extra = batch_room(app.experiment)
  room = max((width - number_width - extra - gloss_width - 2) / (level_width + 1), 1)
  first = max(app.factor + 1 - room, 0)
  shown = List.filled_by(min(room, app.experiment.factors.size), at => first + at)
  letters = shown.map(factor => factor_letter(factor))

  var columns: List<ui.TableColumn> = [right_column("Tile", number_width)]
  if extra > 0 { columns.push(right_column(batch_heading, extra - 1)) }
  first_level = columns.size
  for letter in letters { columns.push(right_column(letter, level_width)) }
  columns.push(right_column("Gloss", gloss_width))

  app.tile = ui.table_list("tiles", columns, app.experiment.tiles.size, app.tile, (row, column) => {
    tile = app.experiment.tiles[row]
    if column == 0 { return ui.label("{tile.number}", align: :right) }
    if column < first_level { return ui.label("{tile.batch}", align: :right) }

    factor = shown.get(column - first_level) else return gloss_cell(tile, app.experiment)
    cell(tile.levels[factor].mark, is_selected: row == app.tile and factor == app.factor)
  })

  hidden_factors(left: first, right: app.experiment.factors.size - first - shown.size, width: width)
}

fn gloss_cell(tile: Tile, study: Experiment) {
  if tile.is_broken {
    ui.label("broken", style: Style { color: :red }, align: :right)
  } else if tile.gloss is some(gloss) {
    ui.label("{gloss}", align: :right)
  } else if study.is_flagged(tile) {
    ui.label("forbidden", style: Style { color: :red }, align: :right)
  }
}

fn selected_cell(app: App) -> Text {
  tile = app.experiment.tiles.get(app.tile) else return "Press l to lay out a design."
  factor = app.experiment.factors[app.factor]
  "{factor_letter(app.factor)} {factor.name}: {factor.describe(tile.levels[app.factor])}"
}
