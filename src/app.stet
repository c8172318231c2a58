// The state of the interface. Every change to the experiment goes through `App.change`.
import ./design { Design }
import ./estimates { Report }
import ./experiment { Experiment, Refusal }
import ./forbidden { Combination }

pub table Page | title: Str {
  tiles        | "Tiles"
  estimates    | "Estimates"
  factors      | "Factors"
  forbidden    | "Forbidden"
}

// The parts of a factor that can be edited.
pub table Field | title: Str {
  name          | "Name"
  low           | "Low level"
  high          | "High level"
}

// What an open dialog is asking for.
pub type Question = gloss | layout(selected: Size) | new_factor | factor_field | rule(Combination)

pub type App {
  pub readonly experiment: Experiment,
  pub readonly design: Frozen<Design>,
  pub readonly report: Frozen<Report>,
  pub page: Page = :tiles,
  // The positions of the selected tile, factor and rule.
  pub tile: Size = 0,
  pub factor: Size = 0,
  pub rule: Size = 0,
  pub field: Field = :name,
  pub question: Question? = none,
  pub typed: Text = "",
  // A message that stays on the screen until the next key.
  pub notice: Text = "",
  // The experiment as it was before each change, with the latest last.
  history: List<Frozen<Experiment>> = [],
}

pub fn App.new(take start: Experiment) -> App {
  App {
    design: Frozen.of(start.design()),
    report: Frozen.of(estimates.report(start)),
    experiment: start,
  }
}

// Makes all of a change, or else none of it and says why. Returns whether it was allowed.
pub fn App.change(edit self, action: fn(edit Experiment) fails Refusal) -> Bool {
  var changed = @experiment
  action(edit changed) catch refusal {
    @notice = refusal.message
    return false
  }

  if changed != @experiment {
    @history.push(Frozen.of(@experiment))
    @switch_to(changed)
  }

  true
}

pub fn App.ask(edit self, question: Question, suggestion: Str = "") {
  @question = question
  @typed = suggestion
}

pub fn App.undo(edit self) {
  match @history.pop() {
    some(earlier) => @switch_to(earlier.value)
    none => @notice = "There's nothing to undo."
  }
}

fn App.switch_to(edit self, take next: Experiment) {
  @experiment = next
  @design = Frozen.of(@experiment.design())
  @report = Frozen.of(estimates.report(@experiment))
  @tile = min(@tile, max(@experiment.tiles.size - 1, 0))
  @factor = min(@factor, @experiment.factors.size - 1)
}
