// The recipe, which takes the place of the estimates while it's shown.
import extra/term_ui as ui
import extra/tui { Style }
import /src/app { App }
import /src/experiment { Factor }
import /src/recipe { Recipe }
import /src/trial { Level }
import /src/wording

pub fn show(edit app: App, shown: Recipe) {
  ui.panel("The best tile to make next", height: :fill, padding: (1, 0), () => {
    ui.scroll("recipe", () => describe(shown, app.experiment.factors))
  })

  if ui.is_pressed(:char('a'), help: "add to the table") { app.accept_recipe() }
  if ui.is_pressed(:escape, help: "close") { app.close_recipe() }
}

fn describe(shown: Recipe, factors: [Factor]) {
  ui.text("This goes by the factors' own estimates. Pairs are left out.", style: Style {
    dim: true,
  })

  for at, name in wording.factor_names(factors) {
    level = shown.levels[at]
    ui.text("{name}: {wording.level_name(factors[at], level)}{remark(shown.favored[at], level)}")
  }
}

table remark(favored: Level?, level: Level) -> Str {
  none        | :low  => " (undecided)"
  none        | :high => " (undecided, but avoids a forbidden combination)"
  some(:low)  | :high => " (less gloss, but avoids a forbidden combination)"
  some(:high) | :low  => " (less gloss, but avoids a forbidden combination)"
  _           | _     => ""
}
