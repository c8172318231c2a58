// Follow-up tiles: what to separate, and the trials that would do it.
import extra/term_ui as ui
import extra/tui { Style }
import /src/app { App }
import /src/candidates
import /src/follow_up { Proposal }
import /src/trial { factor_letter }
import /src/widgets { effect_names, heading, paragraph_list }
import /src/wording

pub fn show(edit app: App) {
  mixed = app.design.unclear_groups()
  if mixed.is_empty() {
    return ui.panel("Follow-up", height: :fill, padding: (1, 0), () => {
      ui.text("Every effect is already clear of the others, so no more tiles are needed.")
    })
  }

  ui.row(height: :fill, () => {
    ui.panel("What to separate", width: :percent(35), () => {
      goals = ["Everything"] + mixed.map(group => group.label())
      app.select_goal(paragraph_list("goals", goals, app.goal))
    })

    ui.panel("Suggested tiles", width: :fill, padding: (1, 0), () => ui.scroll("proposal", () => {
      match app.proposal {
        some(proposal) => describe(proposal, app.experiment.factors.size)
        none => ui.text("Choose what to separate, and press Enter.")
      }
    }))
  })

  if ui.is_pressed(:enter, help: "suggest") { app.suggest() }

  has_tiles = app.proposal is some(proposal) and not proposal.trials.is_empty()
  if has_tiles and ui.is_pressed(:char('a'), help: "add to the table") { app.accept_proposal() }
}

fn describe(proposal: Proposal, factor_count: Size) {
  if not proposal.still_mixed.is_empty() {
    among = if candidates.lists_every_trial(factor_count) { "" } else { " that were tried" }
    heading("No allowed tiles{among} can clear", :red)
    effect_names(wording.group_list(proposal.still_mixed))
  }

  if proposal.trials.is_empty() { return }

  offer = "In batch {proposal.batch}, {proposal.trials.size.with_noun("more tile")}"
  if proposal.cleared.is_empty() {
    heading("{offer} would leave less mixed, but clear nothing", :yellow)
  } else {
    heading("{offer} would clear", :green)
    effect_names(wording.effect_list(proposal.cleared))
  }

  letters = List.filled_by(factor_count, factor => factor_letter(factor))
  ui.text(letters.map(letter => letter.pad_end(2)).join(" "), style: Style { bold: true })
  for levels in proposal.trials { ui.text(levels.map(level => level.mark).join("  ")) }
}
