// The dialogs that open over the table of tiles.
import extra/term_ui as ui
import /src/app { App }
import /src/experiment { Gloss, Hundredths }
import /src/layout
import /src/trial { Batch }
import /src/widgets { ask, confirm_keys, heading }

pub fn show(edit app: App) {
  if app.question is :layout(selected) { layout_dialog(edit app, selected) }
  if app.question is :gloss { ask(edit app, gloss_title(app), enter_gloss) }
  if app.question is :made(gloss) { made_dialog(edit app, gloss) }
  if app.question is :batch { ask(edit app, batch_title(app), enter_batch) }
  if app.question is :move(batch) { move_dialog(edit app, batch) }
}

fn layout_dialog(edit app: App, selected: Size) {
  sizes = layout.sizes(app.experiment.factors.size)
  ui.dialog("layout", "Replace the table with a standard design", () => {
    chosen = ui.list("sizes", sizes.size, selected, height: :fixed(sizes.size), at => {
      ui.label("{sizes[at]} tiles")
    })

    app.question = :layout(selected: chosen)

    if ui.is_pressed(:enter, help: "lay out") {
      _ = app.change((edit study) => study.lay_out(sizes[chosen]))
      app.question = none
    }

    if ui.is_pressed(:escape, help: "cancel") { app.question = none }
  })
}

fn gloss_title(app: App) -> Text { "Gloss of tile {app.experiment.tiles[app.tile].number}" }

fn enter_gloss(edit app: App, answer: Str) -> Bool {
  gloss = read_gloss(answer) else {
    app.notice = "Gloss is a number from 0 up with at most two decimals, such as 62.5."
    return false
  }

  row = app.tile
  if app.experiment.is_flagged(app.experiment.tiles[row]) {
    app.ask(:made(gloss))
    return false
  }

  if app.change((edit study) => study.set_gloss(row, gloss)) { move_on(edit app) }
  true
}

fn made_dialog(edit app: App, gloss: Gloss) {
  row = app.tile
  ui.dialog("made", gloss_title(app), () => {
    heading("Tile {app.experiment.tiles[row].number} is forbidden.", :yellow)
    ui.text("Did you make it?")
    if confirm_keys(edit app, "record {gloss}", (edit study) => study.confirm_gloss(row, gloss)) {
      move_on(edit app)
    }
  })
}

// Selects the next tile that isn't flagged, so that many glosses can be entered without the arrows.
fn move_on(edit app: App) {
  next = app.tile + 1
  passed = app.experiment.tiles[next..].find_where(tile => not app.experiment.is_flagged(tile))
  app.tile = next + (passed else return)
}

fn read_gloss(text: Str) -> Gloss? { Gloss.of(try Hundredths.read(text)) }

fn batch_title(app: App) -> Text { "Batch of tile {app.experiment.tiles[app.tile].number}" }

fn enter_batch(edit app: App, answer: Str) -> Bool {
  batch = read_batch(answer) else {
    app.notice = "A batch is a whole number from 1 up, such as 2."
    return false
  }

  row = app.tile
  tile = app.experiment.tiles[row]
  if batch == tile.batch { return true }
  if tile.is_fired() {
    app.ask(:move(to: batch))
    return false
  }

  app.change((edit study) => study.move_tile(row, batch))
}

fn read_batch(text: Str) -> Batch? { Batch.of(try text.parse_digits(10)) }

fn move_dialog(edit app: App, batch: Batch) {
  row = app.tile
  ui.dialog("move", batch_title(app), () => {
    ui.text("Old: batch {app.experiment.tiles[row].batch}")
    ui.text("New: batch {batch}")
    heading("This tile has been fired.", :yellow)
    _ = confirm_keys(edit app, "move it", (edit study) => study.correct_batch(row, batch))
  })
}
