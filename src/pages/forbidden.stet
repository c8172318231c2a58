// The forbidden combinations.
import extra/term_ui as ui
import /src/app { App }
import /src/forbidden { Combination }
import /src/trial { Level, factor_letter }
import /src/widgets { paragraph_list }
import /src/wording

pub fn show(edit app: App) {
  count = app.experiment.rules.size
  ui.panel("Never make a tile with", height: :fill, padding: (1, 0), () => {
    if count == 0 {
      return ui.text("Nothing is forbidden. Press n to forbid a combination.")
    }

    rules = app.experiment.rules.map(rule => wording.combination(rule, app.experiment.factors))
    app.rule = paragraph_list("rules", rules, app.rule)
  })

  if ui.is_pressed(:char('n'), help: "new") {
    app.open_question(:rule(List.filled(app.experiment.factors.size, none)))
  }

  at = app.rule
  if at < count and ui.is_pressed(:char('d'), help: "delete") {
    _ = app.change((edit study) => study.remove_rule(at))
  }

  if app.question is :rule(draft) { rule_dialog(edit app, draft) }
}

fn rule_dialog(edit app: App, take draft: Combination) {
  var rule = draft
  ui.dialog("rule", "Forbid these levels together", () => {
    app.factor = ui.list("levels", rule.size, app.factor, height: :at_most(12), at => {
      factor = app.experiment.factors[at]
      choice = if rule[at] is some(level) { "{level.mark} {factor.describe(level)}" } else { "any" }
      ui.text("{factor_letter(at)} {factor.name}: {choice}")
    })

    if ui.is_pressed(:char(' '), help: "high/low/any") {
      rule[app.factor] = next_choice(rule[app.factor])
      app.question = :rule(rule)
    }

    if ui.is_pressed(:enter, help: "forbid") {
      if app.change((edit study) => study.add_rule(rule)) == :made { app.question = none }
    }

    if ui.is_pressed(:escape, help: "cancel") { app.question = none }
  })
}

table next_choice(choice: Level?) -> Level? {
  none        => :high
  some(:high) => :low
  some(:low)  => none
}
