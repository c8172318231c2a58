// The estimates: the average, the shifts, and then the rest with the largest first.
import extra/term_ui as ui
import extra/tui { Style }
import /src/app { App }
import /src/design { Contrast }
import /src/estimates { Estimate, Report }
import /src/experiment { Experiment, Factor }
import /src/span { is_zero }
import /src/wording
import ./recipe

const value_width = 9
const error_width = 8
const bar_width = 10

pub fn show(edit app: App) {
  if app.recipe is some(shown) { return recipe.show(edit app, shown) }

  estimates_panel(app)
  if ui.is_pressed(:char('g'), help: "glossiest recipe") { app.show_recipe() }
}

fn estimates_panel(app: App) {
  ui.panel("Change in gloss from low to high", height: :fill, padding: (1, 0), () => {
    if app.report.measured_tiles == 0 {
      return ui.text("No tile has been measured yet. On the Tiles page, press Enter on a tile.")
    }

    ui.text(summary(app.report.value), style: Style { dim: true })
    if has_unbroken_batches(app.experiment) and app.report.base is some(base) {
      ui.text("The base is batch {base}, and the average is its own.", style: Style { dim: true })
    }

    of_factors = app.report.estimates
      .filter(estimate => is_of_factors(estimate))
      .sorted_by(estimate => -estimate.value.abs())
    ranked = app.report.estimates.filter(estimate => not is_of_factors(estimate)) + of_factors
    largest = of_factors.first()?.value else 0.0
    ui.scroll_list("estimates", ranked.size, at => {
      estimate_row(ranked[at], largest.abs(), app.experiment.factors)
    })
  })
}

// Unlike `Experiment.has_batches`, this leaves out broken tiles, since the page has to read as if
// they had never been in the table.
fn has_unbroken_batches(study: Experiment) -> Bool {
  study.tiles.any(tile => tile.batch != 1 and not tile.is_broken)
}

fn is_average(estimate: Estimate) -> Bool { estimate.contrast.leader() == :average }

fn is_of_factors(estimate: Estimate) -> Bool {
  estimate.contrast.leader() is :main(_) | :pair(_, _)
}

fn summary(report: Report) -> Text {
  errors = if report.spare_tiles == 0 {
    "None is spare, so there are no standard errors."
  } else {
    "± is a standard error, judged from {report.spare_tiles.with_noun("spare tile")}."
  }

  "From {report.measured_tiles.with_noun("tile")}. {errors}"
}

fn estimate_row(estimate: Estimate, largest: F64, factors: [Factor]) {
  value = if is_average(estimate) {
    estimate.value.to_fixed(2)
  } else {
    wording.signed(estimate.value)
  }

  error = if estimate.standard_error is some(size) { "±{size.to_fixed(2)}" } else { "" }
  color: tui.Color = if estimate.contrast.terms.size == 1 { :green } else { :yellow }

  ui.row(gap: 1, () => {
    ui.label(value.pad_start(value_width), style: Style { bold: true })
    ui.label(error.pad_end(error_width), style: Style { dim: true })
    ui.label(bar(estimate, largest), style: Style { color }, width: :fixed(bar_width))
    ui.column(width: :fill, () => describe(estimate.contrast, factors))
  })
}

fn bar(estimate: Estimate, largest: F64) -> Text {
  if not is_of_factors(estimate) or is_zero(largest) { return "" }
  cells = (estimate.value.abs() / largest * F64(bar_width)).round().to_int_clamped(0, bar_width)
  "█".repeat(cells)
}

// The text wraps and is never cut short, since that could hide a twin.
fn describe(contrast: Contrast, factors: [Factor]) {
  formula = wording.formula(contrast)
  names = contrast.terms.map(term => wording.effect_name(term.effect, factors)).join(", ")
  if contrast.terms.size > 1 {
    ui.text("{formula} together")
    ui.text(names, style: Style { dim: true })
    return
  }

  ui.text(match contrast.leader() {
    :average => "average gloss"
    :shift(_) => "{formula} compared with the base"
    :main(at) => "{formula} {names}, {factors[at].low} → {factors[at].high}"
    :pair(_, _) => "{formula} {names}"
  })
}
