// The dialogs that open over the table of tiles.
import extra/term_ui as ui
import /src/app { App, Outcome }
import /src/experiment { Gloss, Hundredths }
import /src/layout
import /src/trial { Batch }
import /src/widgets { confirm_keys, heading, text_dialog }

pub fn show(edit app: App) {
  if app.question is :layout(selected) { layout_dialog(edit app, selected) }
  if app.question is :gloss { text_dialog(edit app, gloss_title(app), enter_gloss) }
  if app.question is :confirmation(:gloss(_, gloss)) { confirm_gloss(edit app, gloss) }
  if app.question is :batch { text_dialog(edit app, batch_title(app), enter_batch) }
  if app.question is :confirmation(:batch(_, batch)) { confirm_batch(edit app, batch) }
}

fn layout_dialog(edit app: App, selected: Size) {
  sizes = layout.sizes(app.experiment.factors.size)
  ui.dialog("layout", "Replace the table with a standard design", () => {
    chosen = ui.list("sizes", sizes.size, selected, height: :fixed(sizes.size), at => {
      ui.label("{sizes[at]} tiles")
    })

    app.question = :layout(selected: chosen)

    if ui.is_pressed(:enter, help: "lay out") {
      _ = app.change((edit study) => study.lay_out(sizes[chosen]))
      app.question = none
    }

    if ui.is_pressed(:escape, help: "cancel") { app.question = none }
  })
}

fn gloss_title(app: App) -> Text { "Gloss of tile {app.experiment.tiles[app.tile].number}" }

fn enter_gloss(edit app: App, answer: Str) -> Outcome {
  gloss = read_gloss(answer)
    else return app.refuse("Gloss is a number from 0 up with at most two decimals, such as 62.5.")
  outcome = app.attempt(:gloss(app.tile, gloss))

  // The tile is broken, so no other gloss would be taken either.
  if outcome == :refused { app.question = none }
  outcome
}

fn confirm_gloss(edit app: App, gloss: Gloss) {
  ui.dialog("confirm gloss", gloss_title(app), () => {
    heading("Tile {app.experiment.tiles[app.tile].number} is forbidden.", :yellow)
    ui.text("Did you make it?")
    confirm_keys(edit app, "record {gloss}")
  })
}

fn read_gloss(text: Str) -> Gloss? { Gloss.of(try Hundredths.read(text)) }

fn batch_title(app: App) -> Text { "Batch of tile {app.experiment.tiles[app.tile].number}" }

fn enter_batch(edit app: App, answer: Str) -> Outcome {
  batch =
    read_batch(answer) else return app.refuse("A batch is a whole number from 1 up, such as 2.")
  app.attempt(:batch(app.tile, batch))
}

fn read_batch(text: Str) -> Batch? { Batch.of(try text.parse_digits(10)) }

fn confirm_batch(edit app: App, batch: Batch) {
  ui.dialog("confirm batch", batch_title(app), () => {
    ui.text("Old: batch {app.experiment.tiles[app.tile].batch}")
    ui.text("New: batch {batch}")
    heading("This tile has been fired.", :yellow)
    confirm_keys(edit app, "move it")
  })
}
