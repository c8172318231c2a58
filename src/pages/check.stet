// The panel beside the table, which says what the tiles can tell apart.
import extra/term_ui as ui
import extra/tui { Style }
import /src/app { App }
import /src/design { Design }
import /src/trial { factor_letter }
import /src/widgets { effect_names, heading }
import /src/wording

pub fn show(app: App) {
  ui.panel(
    "What they can tell apart",
    width: :fill,
    padding: (1, 0),
    () => ui.scroll("check", () => {
      if app.design.contrasts.is_empty() {
        ui.text("Nothing, until there are tiles.")
      } else {
        findings(app.design.value)
      }

      heading("Factors")
      names = app.experiment.factors.map(factor => factor.name)
      ui.text(List.filled_by(names.size, at => "{factor_letter(at)} {names[at]}").join(", "))
    }),
  )
}

fn findings(design: Design) {
  alone = design.groups.filter(group => group.effects.size == 1).map(group => group.effects[0])
  clear = alone.filter(effect => design.is_clear(effect))
  if not clear.is_empty() {
    heading("Clear of all the others", :green)
    effect_names(wording.effect_list(clear))
    if worst_factor_noise(design) is some(noise) {
      ui.text("Factor error ≤ {noise.to_fixed(2)} × tile scatter", style: Style { dim: true })
    }
  }

  shared = design.groups.filter(group => group.effects.size > 1)
  if not shared.is_empty() {
    heading("Impossible to tell apart", :red)
    for group in shared { ui.text(group.label()) }
  }

  mixed = design.groups.filter(group => design.is_partly_mixed(group))
  if not mixed.is_empty() {
    heading("Partly mixed with others", :yellow)
    effect_names(wording.group_list(mixed))
  }
}

// A broken tile may leave every factor clear, and yet make them all less sure.
fn worst_factor_noise(design: Design) -> F64? {
  var worst: F64? = none
  for at, contrast in design.contrasts {
    if contrast.terms.size == 1 and contrast.leader() is :main(_) {
      worst = max(worst else 0.0, design.noise(at))
    }
  }

  worst
}
