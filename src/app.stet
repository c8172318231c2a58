// The state of the interface. Every change to the experiment goes through `App.change`.
import ./design { Design }
import ./estimates { Report }
import ./experiment { Experiment, Factor, Gloss, Refusal, Unconfirmed, adds_tiles, is_fresh }
import ./follow_up { Proposal }
import ./forbidden { Combination, is_allowed }
import ./recipe { Recipe }
import ./trial { Batch, Trial }

const out_of_batches = "There's no batch number left after the last one."

pub table Page | title: Str {
  tiles        | "Tiles"
  estimates    | "Estimates"
  follow_up    | "Follow-up"
  order        | "Order"
  factors      | "Factors"
  forbidden    | "Forbidden"
}

// The parts of a factor that can be edited.
pub table Field | title: Str {
  name          | "Name"
  low           | "Low level"
  high          | "High level"
}

// What an open dialog is asking for.
pub type Question =
  | gloss
  | batch
  | layout(selected: Size)
  | new_factor
  | factor_field
  | rule(Combination)
  | confirmation(RiskyChange)

// A change that she may have to confirm. A page hands it to `App.attempt`, the experiment says
// whether to ask, and the question then holds the change until `y` calls `App.confirm`.
pub type RiskyChange =
  | gloss(row: Size, gloss: Gloss)
  | batch(row: Size, batch: Batch)
  | wording(at: Size, factor: Factor)
  | factor_removal(at: Size)

// What became of a change. After `refused`, the notice says why.
pub type Outcome = made | refused | unconfirmed

pub type App {
  pub readonly experiment: Experiment,
  pub readonly design: Frozen<Design>,
  pub readonly report: Frozen<Report>,
  pub page: Page = :tiles,
  // The positions of the selected tile, factor and rule.
  pub tile: Size = 0,
  pub factor: Size = 0,
  pub rule: Size = 0,
  pub field: Field = :name,
  // What to separate: 0 for everything, or else which of the unclear groups, counting from 1.
  pub readonly goal: Size = 0,
  pub readonly proposal: Proposal? = none,
  // The recipe, while it's shown on Estimates.
  pub readonly recipe: Recipe? = none,
  // How far the making order is scrolled sideways, and whether to print it on the way out.
  pub sheet_column: Size = 0,
  pub wants_sheet: Bool = false,
  pub question: Question? = none,
  pub typed: Text = "",
  // A message that stays on the screen until the next key.
  pub notice: Text = "",
  // Messages that stay until their cause is gone: that the experiment couldn't be saved, and that
  // something else has changed its file, or may have.
  pub failed_save_warning: Text = "",
  pub changed_file_warning: Text = "",
  // Whether she has just opened Order, or asked for a suggestion or a recipe.
  has_asked_what_to_make: Bool = false,
  // The experiment as it was before each change, with the latest last.
  history: List<Frozen<Experiment>> = [],
  // What `undo` has taken back since the last change.
  undone: List<Frozen<Experiment>> = [],
}
  // The check, the estimates and the suggestion are always those of the experiment as it is now.
  claim identical(@design.value, @experiment.design())
  claim identical(@report.value, estimates.report(@experiment))
  claim if @proposal is some(proposal) {
    proposal == proposal_for(@experiment, @design.value, @goal)
  }
  // A suggestion never outlives the rules that it was made under.
  claim if @proposal is some(proposal) {
    every trial in proposal.trials { is_allowed(trial, @experiment.rules) }
  }
  // Suggested tiles are made after all the others, so they share no batch with a fired tile.
  claim if @proposal is some(proposal) { is_fresh(proposal.batch, @experiment.tiles) }
  // The recipe is always that of the estimates and the rules as they are now.
  claim if @recipe is some(shown) { shown == recipe.best(@experiment, @report.value) }
  claim if @recipe is some(shown) { is_allowed(shown.levels, @experiment.rules) }
  // Whatever replaces the experiment, one undo or one redo brings it back. `switch_to` is private,
  // and does only a part of that job.
  claim every method except [switch_to] {
    @experiment == old @experiment
      or is_pushed(old @experiment, old @history, @history)
      or is_pushed(old @experiment, old @undone, @undone)
  }

// Returns whether `longer` is `shorter` with this version of the experiment after it.
spec fn is_pushed(
  version: Experiment,
  shorter: [Frozen<Experiment>],
  longer: [Frozen<Experiment>],
) -> Bool {
  longer.size == shorter.size + 1
    and longer[..shorter.size] == shorter
    and longer[shorter.size].value == version
}

pub fn App.new(take start: Experiment) -> App {
  claim result.experiment == start

  App {
    design: Frozen.of(start.design()),
    report: Frozen.of(estimates.report(start)),
    experiment: start,
  }
}

// Makes all of a change, or none of it.
pub fn App.change(edit self, action: fn(edit Experiment) fails Refusal | Unconfirmed) -> Outcome {
  claim result == :made or @experiment == old @experiment
  claim if @experiment == old @experiment {
    @history == old @history and @undone == old @undone
  } else {
    is_pushed(old @experiment, old @history, @history) and @undone.is_empty()
  }

  var changed = @experiment
  action(edit changed) catch failure {
    return match failure {
      Refusal(refusal) => @refuse(refusal.message)
      Unconfirmed(_) => :unconfirmed
    }
  }

  if changed != @experiment {
    @history.push(Frozen.of(@experiment))
    @undone.clear()
    @notice = lost_gloss_notice(@experiment, changed, way_back: 'u') else ""
    @switch_to(changed)
  }

  :made
}

pub fn App.refuse(edit self, reason: Str) -> Outcome {
  @notice = reason
  :refused
}

// Makes the change, or refuses it, or asks her to confirm it.
pub fn App.attempt(edit self, take change: RiskyChange) -> Outcome {
  outcome = @apply(change, is_confirmed: false)
  if outcome == :unconfirmed { @open_question(:confirmation(change)) }
  outcome
}

// Makes the change that she's being asked about.
pub fn App.confirm(edit self) {
  some(:confirmation(change)) = @question.take() else panic("she's being asked to confirm")
  _ = @apply(change, is_confirmed: true)
}

fn App.apply(edit self, change: RiskyChange, is_confirmed: Bool) -> Outcome {
  outcome = @change((edit study) => match change {
    :gloss(row, gloss) => study.set_gloss(row, gloss, is_confirmed)
    :batch(row, batch) => study.set_batch(row, batch, is_confirmed)
    :wording(at, factor) => study.reword_factor(at, factor, is_confirmed)
    :factor_removal(at) => study.remove_factor(at, is_confirmed)
  })

  if outcome == :made and change is :gloss(row, _) { @select_tile_after(row) }
  outcome
}

// Selects the next tile that isn't flagged, so that many glosses can be entered without the arrows.
fn App.select_tile_after(edit self, row: Size) {
  passed = @experiment.tiles[row + 1..].find_where(tile => not @experiment.is_flagged(tile))
  @tile = row + 1 + (passed else return)
}

// Returns whether this run has made a change, even if it was then taken back.
pub fn App.has_made_changes(self) -> Bool { not @history.is_empty() or not @undone.is_empty() }

// Names the gloss that a change loses, if any, and the key that restores it. A change has at most
// one.
fn lost_gloss_notice(was: Experiment, now: Experiment, way_back: Char) -> Text? {
  glosses = Map.of_pairs(now.tiles.filter_map(tile => (tile.number, try tile.gloss)))
  for tile in was.tiles {
    lost = tile.gloss else continue
    subject = "tile {tile.number}'s gloss of {lost}"
    gloss =
      glosses.get(tile.number) else return "Erased {subject}. Press {way_back} to bring it back."
    if gloss != lost {
      return "Replaced {subject} with {gloss}. Press {way_back} to bring it back."
    }
  }

  none
}

pub fn App.open_page(edit self, page: Page) {
  @page = page
  @close_recipe()
  if page == :order { @has_asked_what_to_make = true }
}

// Returns whether she has asked what to make since the last call. The answer came from this copy of
// the experiment, so it's time to look at whether the file has changed.
pub fn App.take_file_check(edit self) -> Bool { replace(edit @has_asked_what_to_make, false) }

pub fn App.open_question(edit self, question: Question, suggestion: Str = "") {
  @question = question
  @typed = suggestion
}

// The change may be on another page, so this says what it did, or a slip could lose a result
// unseen.
pub fn App.undo(edit self) {
  claim if (old @history).is_empty() {
    @experiment == old @experiment and @history.is_empty() and @undone == old @undone
  } else {
    is_pushed(@experiment, @history, old @history)
      and is_pushed(old @experiment, old @undone, @undone)
  }

  earlier = @history.pop() else {
    @notice = "There's nothing to undo."
    return
  }

  @undone.push(Frozen.of(@experiment))
  @notice = lost_gloss_notice(@experiment, earlier.value, way_back: 'r')
    else "Took back the last change. Press r to redo it."
  @switch_to(earlier.value)
}

pub fn App.redo(edit self) {
  claim if (old @undone).is_empty() {
    @experiment == old @experiment and @history == old @history and @undone.is_empty()
  } else {
    is_pushed(@experiment, @undone, old @undone)
      and is_pushed(old @experiment, old @history, @history)
  }

  later = @undone.pop() else {
    @notice = "There's nothing to redo."
    return
  }

  @history.push(Frozen.of(@experiment))
  @notice = lost_gloss_notice(@experiment, later.value, way_back: 'u') else ""
  @switch_to(later.value)
}

pub fn App.select_goal(edit self, goal: Size) {
  if goal != @goal { (@goal, @proposal) = (goal, none) }
}

pub fn App.suggest(edit self) {
  @has_asked_what_to_make = true
  @proposal = proposal_for(@experiment, @design.value, @goal)
  if @proposal is none { @notice = out_of_batches }
}

fn proposal_for(study: Experiment, design: Design, goal: Size) -> Proposal? {
  batch = try study.follow_up_batch()
  if goal == 0 {
    follow_up.separate_all(study, batch)
  } else {
    follow_up.separate(study, batch, design.unclear_groups()[goal - 1].effects)
  }
}

// Adds the suggested tiles to the table, and shows them there.
pub fn App.accept_proposal(edit self) {
  // It adds just the suggested tiles, or else none.
  spec had = (old @experiment).tiles
  claim @experiment == old @experiment
    or (old @proposal is some(proposal)
      and @experiment.rules == (old @experiment).rules
      and adds_tiles(had, @experiment.tiles, proposal.trials, proposal.batch))

  Proposal { trials, batch, .. } = copy (@proposal else return)
  @add_and_show(trials, batch)
}

fn App.add_and_show(edit self, trials: [Trial], batch: Batch) {
  first = @experiment.tiles.size
  if @change((edit study) => study.add_tiles(trials, batch)) != :made { return }

  numbers = @experiment.tiles[first..].map(tile => tile.number)
  @notice = match numbers {
    [] => ""
    [only] => "Added tile {only}."
    else => "Added tiles {numbers[0]} to {numbers[numbers.size - 1]}."
  }

  (@page, @tile) = (:tiles, first)
}

pub fn App.show_recipe(edit self) {
  // Looking changes nothing else, not even what can be undone or redone.
  claim identical(self, App {
    ..old self,
    recipe: @recipe,
    notice: @notice,
    has_asked_what_to_make: true,
  })

  @has_asked_what_to_make = true
  @recipe = recipe.best(@experiment, @report.value) catch reason {
    @notice = reason.message
    return
  }
}

pub fn App.close_recipe(edit self) {
  claim identical(self, App { ..old self, recipe: none })

  @recipe = none
}

// Adds the recipe to the table as one tile, and shows it there.
pub fn App.accept_recipe(edit self) {
  // It adds just the tile that was shown, where suggested tiles go, or else none.
  spec was = old @experiment
  claim @experiment == was
    or (old @recipe is some(shown)
      and was.follow_up_batch() is some(batch)
      and is_fresh(batch, was.tiles)
      and @experiment.rules == was.rules
      and adds_tiles(was.tiles, @experiment.tiles, [shown.levels], batch)
      and is_pushed(was, old @history, @history))

  levels = copy (@recipe else return).levels
  batch = @experiment.follow_up_batch() else {
    @notice = out_of_batches
    return
  }

  @add_and_show([levels], batch)
}

fn App.switch_to(edit self, take next: Experiment) {
  @proposal = none
  @recipe = none
  @goal = 0
  @experiment = next
  @design = Frozen.of(@experiment.design())
  @report = Frozen.of(estimates.report(@experiment))
  @tile = min(@tile, max(@experiment.tiles.size - 1, 0))
  @factor = min(@factor, @experiment.factors.size - 1)
}
