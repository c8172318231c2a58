// The table of tiles.
import extra/term_ui as ui
import extra/tui { Style }
import /src/app { App }
import /src/experiment { Experiment, Gloss, Hundredths, Tile }
import /src/layout
import /src/trial { Batch, Level, factor_letter }
import /src/widgets { ask, cell, confirm_keys, heading, hidden_factors, right_column }
import ./check

const number_width = 4
const level_width = 2
const gloss_width = 9
const batch_heading = "Batch"

pub fn show(edit app: App) {
  ui.with_size((width, _) => panels(edit app, width))

  if ui.is_pressed(:left) and app.factor > 0 { app.factor -= 1 }
  if ui.is_pressed(:right) and app.factor + 1 < app.experiment.factors.size { app.factor += 1 }
  if not app.experiment.tiles.is_empty() { selected_tile_keys(edit app) }
  if ui.is_pressed(:char('n'), help: "new") { add_tile(edit app) }
  if ui.is_pressed(:char('l'), help: "lay out") { app.ask(:layout(selected: 1)) }
  if app.question is :layout(selected) { layout_dialog(edit app, selected) }
  if app.question is :gloss { ask(edit app, gloss_title(app), enter_gloss) }
  if app.question is :made(gloss) { made_dialog(edit app, gloss) }
  if app.question is :batch { ask(edit app, batch_title(app), enter_batch) }
  if app.question is :move(batch) { move_dialog(edit app, batch) }
}

// The batches take their room from the check, so that they hide no factor.
fn panels(edit app: App, whole_width: Size) {
  extra = batch_room(app.experiment)
  table_width: ui.Length = if extra == 0 { :fill } else { :fixed(whole_width.ceil_div(2) + extra) }
  ui.row(height: :fill, () => {
    ui.panel("Tiles", width: table_width, () => {
      ui.with_size((width, _) => tile_table(edit app, width))
      ui.text(selected_cell(app), style: Style { color: :cyan })
    })

    check.show(app)
  })
}

// Returns the width of the column of batches with the gap before it, or 0 if it isn't shown.
fn batch_room(study: Experiment) -> Size {
  if not study.has_batches() { return 0 }
  1 + max(batch_heading.size, "{study.highest_batch()}".size)
}

fn selected_tile_keys(edit app: App) {
  (row, factor) = (app.tile, app.factor)
  if ui.is_pressed(:char(' '), help: "high/low") {
    _ = app.change((edit study) => study.flip(row, factor))
  }

  if ui.is_pressed(:enter, help: "gloss") { app.ask(:gloss) }
  if ui.is_pressed(:char('x'), help: "erase gloss") {
    _ = app.change((edit study) => study.set_gloss(row, none))
  }

  if ui.is_pressed(:char('b'), help: "broken") {
    _ = app.change((edit study) => study.toggle_broken(row))
  }

  if ui.is_pressed(:char('m'), help: "batch") { app.ask(:batch) }
  if ui.is_pressed(:char('d'), help: "delete") {
    _ = app.change((edit study) => study.remove_tile(row))
  }
}

fn layout_dialog(edit app: App, selected: Size) {
  sizes = layout.sizes(app.experiment.factors.size)
  ui.dialog("layout", "Replace the table with a standard design", () => {
    chosen = ui.list("sizes", sizes.size, selected, height: :fixed(sizes.size), at => {
      ui.label("{sizes[at]} tiles")
    })

    app.question = :layout(selected: chosen)

    if ui.is_pressed(:enter, help: "lay out") {
      _ = app.change((edit study) => study.lay_out(sizes[chosen]))
      app.question = none
    }

    if ui.is_pressed(:escape, help: "cancel") { app.question = none }
  })
}

fn gloss_title(app: App) -> Text { "Gloss of tile {app.experiment.tiles[app.tile].number}" }

fn enter_gloss(edit app: App, answer: Str) -> Bool {
  gloss = read_gloss(answer) else {
    app.notice = "Gloss is a number from 0 up with at most two decimals, such as 62.5."
    return false
  }

  row = app.tile
  if app.experiment.is_flagged(app.experiment.tiles[row]) {
    app.ask(:made(gloss))
    return false
  }

  if app.change((edit study) => study.set_gloss(row, gloss)) { move_on(edit app) }
  true
}

fn made_dialog(edit app: App, gloss: Gloss) {
  row = app.tile
  ui.dialog("made", gloss_title(app), () => {
    heading("Tile {app.experiment.tiles[row].number} is forbidden.", :yellow)
    ui.text("Did you make it?")
    if confirm_keys(edit app, "record {gloss}", (edit study) => study.confirm_gloss(row, gloss)) {
      move_on(edit app)
    }
  })
}

// Selects the next tile that isn't flagged, so that many glosses can be entered without the arrows.
fn move_on(edit app: App) {
  next = app.tile + 1
  passed = app.experiment.tiles[next..].find_where(tile => not app.experiment.is_flagged(tile))
  app.tile = next + (passed else return)
}

fn read_gloss(text: Str) -> Gloss? { Gloss.of(try Hundredths.read(text)) }

fn batch_title(app: App) -> Text { "Batch of tile {app.experiment.tiles[app.tile].number}" }

fn enter_batch(edit app: App, answer: Str) -> Bool {
  batch = read_batch(answer) else {
    app.notice = "A batch is a whole number from 1 up, such as 2."
    return false
  }

  row = app.tile
  tile = app.experiment.tiles[row]
  if batch == tile.batch { return true }
  if tile.is_fired() {
    app.ask(:move(to: batch))
    return false
  }

  app.change((edit study) => study.move_tile(row, batch))
}

fn read_batch(text: Str) -> Batch? { Batch.of(try text.parse_digits(10)) }

fn move_dialog(edit app: App, batch: Batch) {
  row = app.tile
  ui.dialog("move", batch_title(app), () => {
    ui.text("Old: batch {app.experiment.tiles[row].batch}")
    ui.text("New: batch {batch}")
    heading("This tile has been fired.", :yellow)
    _ = confirm_keys(edit app, "move it", (edit study) => study.correct_batch(row, batch))
  })
}

// The new tile starts as a copy of the selected one, so that it's easy to make a tile again.
fn add_tile(edit app: App) {
  all_low = List.filled(app.experiment.factors.size, Level.low)
  selected: read Tile? = app.experiment.tiles.get(app.tile)
  (levels, batch) = (selected?.levels else all_low, selected?.batch else 1)
  if not app.change((edit study) => study.add_tile(levels, batch)) { return }

  app.tile = app.experiment.tiles.size - 1
  if app.experiment.is_batch_fired(batch) {
    number = app.experiment.tiles[app.tile].number
    app.notice =
      "Batch {batch} is already fired. If tile {number} will be fired later, use m to move it."
  }
}

// Shows as many factors as fit in this width, with the selected one among them.
fn tile_table(edit app: App, width: Size) {
  extra = batch_room(app.experiment)
  room = max((width - number_width - extra - gloss_width - 2) / (level_width + 1), 1)
  first = max(app.factor + 1 - room, 0)
  shown = List.filled_by(min(room, app.experiment.factors.size), at => first + at)
  letters = shown.map(factor => factor_letter(factor))

  var columns: List<ui.TableColumn> = [right_column("Tile", number_width)]
  if extra > 0 { columns.push(right_column(batch_heading, extra - 1)) }
  first_level = columns.size
  for letter in letters { columns.push(right_column(letter, level_width)) }
  columns.push(right_column("Gloss", gloss_width))

  app.tile = ui.table_list("tiles", columns, app.experiment.tiles.size, app.tile, (row, column) => {
    tile = app.experiment.tiles[row]
    if column == 0 { return ui.label("{tile.number}", align: :right) }
    if column < first_level { return ui.label("{tile.batch}", align: :right) }

    factor = shown.get(column - first_level) else return gloss_cell(tile, app.experiment)
    cell(tile.levels[factor].mark, is_selected: row == app.tile and factor == app.factor)
  })

  hidden_factors(left: first, right: app.experiment.factors.size - first - shown.size, width: width)
}

fn gloss_cell(tile: Tile, study: Experiment) {
  if tile.is_broken {
    ui.label("broken", style: Style { color: :red }, align: :right)
  } else if tile.gloss is some(gloss) {
    ui.label("{gloss}", align: :right)
  } else if study.is_flagged(tile) {
    ui.label("forbidden", style: Style { color: :red }, align: :right)
  }
}

fn selected_cell(app: App) -> Text {
  tile = app.experiment.tiles.get(app.tile) else return "Press l to lay out a design."
  factor = app.experiment.factors[app.factor]
  "{factor_letter(app.factor)} {factor.name}: {factor.describe(tile.levels[app.factor])}"
}
