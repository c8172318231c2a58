// The panel beside the table, which says what the tiles can tell apart.
import extra/term_ui as ui
import /src/app { App }
import /src/effects { Group }
import /src/trial { factor_letter }
import /src/widgets { heading }

pub fn show(app: App) {
  ui.panel(
    "What they can tell apart",
    width: :fill,
    padding: (1, 0),
    () => ui.scroll("check", () => {
      if app.experiment.design().is_empty() {
        ui.text("Nothing, until there are tiles.")
      } else {
        findings(app.groups)
      }

      heading("Factors")
      names = app.experiment.factors.map(factor => factor.name)
      ui.text(List.filled_by(names.size, at => "{factor_letter(at)} {names[at]}").join(", "))
    }),
  )
}

fn findings(groups: [Group]) {
  alone = groups.filter(group => group.effects.size == 1)
  if not alone.is_empty() {
    heading("Have a column of their own", :green)
    ui.text(alone.map(group => group.label("=")).join(" "))
  }

  shared = groups.filter(group => group.effects.size > 1)
  if not shared.is_empty() {
    heading("Impossible to tell apart", :red)
    for group in shared { ui.text(group.label(" = ")) }
  }
}
