// Proposes extra trials, to separate effects that the table leaves mixed.
//
// A trial gives an equation in the effects, whose coefficients are its row. An effect is clear once
// some combination of the rows has that effect alone. The new trials' batch is in their equations
// too, so what they clear is clear however much it drifts.
import ./candidates
import ./design { Design }
import ./effects { Effect, Group }
import ./experiment { Experiment }
import ./forbidden { Combination, allows, is_allowed }
import ./span { Span, is_zero }
import ./trial { Batch, BatchTrial, Trial, flipped, in_batch }

// Each wanted effect that was mixed before these trials is either `cleared`, or `still_mixed` along
// with the twins that it has after them.
pub data Proposal {
  trials: List<Trial>,
  batch: Batch,
  cleared: List<Effect>,
  still_mixed: List<Group>,
}

// Returns whether, among these trials, no effect that's said to be cleared has a twin, and
// each that's still mixed is with all of its twins.
spec fn names_every_twin(proposal: Proposal, trials: [BatchTrial], all: [Effect]) -> Bool {
  (every group in proposal.still_mixed { effects.is_group_of(group, all, trials) })
    and every effect in proposal.cleared {
      every other in all {
        if all.has(effect) and other != effect { not effects.are_twins(effect, other, trials) }
      }
    }
}

// Proposes the fewest trials that tell as much as all the candidates would. Each adds a new
// equation, and is the one that differs most from what's known by then.
pub fn separate_all(study: Experiment, batch: Batch) -> Proposal {
  claim every trial in result.trials { is_allowed(trial, study.rules) }
  claim result.batch == batch
  spec extended = trials_with(study, result.trials, result.batch)
  claim names_every_twin(result, extended, effects.of_trials(study.factors.size, extended))

  pool = candidates.allowed_trials(study.factors.size, study.rules)
  all = effects.of_trials(study.factors.size, trials_with(study, pool, batch))
  var known = known_from(study, all)
  var picks = known.add_farthest_first(rows_of(pool, batch, all))

  // A trial that's alone in a new batch would measure nothing but that batch's shift.
  wanted = effects.of_trials(study.factors.size, study.usable_trials())
  if picks.size == 1 and all != wanted { picks.clear() }
  assess(study, picks.map(at => pool[at]), batch, wanted)
}

// Proposes a few trials that make just these effects clear, as far as the candidates can. It
// gathers more than enough, the most promising first, and keeps those that the effects depend on.
pub fn separate(study: Experiment, batch: Batch, wanted: [Effect]) -> Proposal {
  claim every trial in result.trials { is_allowed(trial, study.rules) }
  claim result.batch == batch
  spec extended = trials_with(study, result.trials, result.batch)
  claim names_every_twin(result, extended, effects.of_trials(study.factors.size, extended))

  pool = candidates.allowed_trials(study.factors.size, study.rules)
  all = effects.of_trials(study.factors.size, trials_with(study, pool, batch))
  var known = known_from(study, all), gathered = List<Trial>()
  first_new = known.rank()
  for effect in wanted {
    if known.has(alone(effect, all)) { continue }
    var had = study.usable_trials().map(trial => trial.levels)
    had.extend(gathered)
    promising = if effect is :shift(shifted) {
      repeats_for(shifted, study)
    } else {
      cheapest_square(effect, had, pool, study.rules)
    }

    for levels in promising {
      if known.add(row_of(BatchTrial { levels, batch }, all)) { gathered.push(levels) }
    }
  }

  for at in known.add_farthest_first(rows_of(pool, batch, all)) {
    invariant every trial in gathered { is_allowed(trial, study.rules) }

    gathered.push(pool[at])
  }

  // An effect that can be cleared is a sum of the rows, with a weight for each.
  weights_by_effect = wanted
    .map(effect => alone(effect, all))
    .filter(row => known.has(row))
    .map(row => known.weights(row))
  var needed = List<Trial>()
  for at, trial in gathered {
    if weights_by_effect.any(weights => not is_zero(weights[first_new + at])) { needed.push(trial) }
  }

  assess(study, needed, batch, wanted)
}

// A shift is measured by making one of its batch's trials and one of the base's again, side by
// side. Either is left out if all of its batch's are forbidden.
fn repeats_for(shifted: Batch, study: Experiment) -> List<Trial> {
  claim every levels in result { is_allowed(levels, study.rules) }

  had = study.usable_trials()
  var repeats = List<Trial>()
  for batch in [effects.base_batch(had), shifted] {
    repeat = had.first_where(trial => trial.batch == batch and allows(study.rules, trial.levels))
    if repeat is some(trial) { repeats.push(trial.levels) }
  }

  repeats
}

// Returns four allowed trials that measure the effect alone, with as many as possible among those
// that are `had` already. It's empty if it finds none.
fn cheapest_square(
  effect: Effect,
  had: [Trial],
  pool: [Trial],
  rules: [Combination],
) -> List<Trial> {
  claim every corner in result { is_allowed(corner, rules) }

  squares = (had + pool).map(start => square(effect, start))
  allowed = squares.filter(corners => corners.all(corner => allows(rules, corner)))
  allowed.min_by(corners => corners.count(corner => not had.has(corner))) else []
}

// A pair is measured by the four combinations of its factors, with the others held still. A factor
// is measured by flipping it in a trial and in that trial's mirror image, which cancels its pairs.
fn square(effect: Effect, start: Trial) -> List<Trial> {
  match effect {
    :average | :shift(_) => []
    :main(factor) => {
      mirror = start.map(level => level.opposite())
      [start, flipped(start, [factor]), mirror, flipped(mirror, [factor])]
    }
    :pair(a, b) => [start, flipped(start, [a]), flipped(start, [b]), flipped(start, [a, b])]
  }
}

// Returns the trials that the check would count, if these were added in this batch.
fn trials_with(study: Experiment, added: [Trial], batch: Batch) -> List<BatchTrial> {
  spec had = study.usable_trials()
  claim result.size == had.size + added.size and result[..had.size] == had
  claim every at, levels in added {
    result[had.size + at].levels == levels and result[had.size + at].batch == batch
  }

  study.usable_trials() + in_batch(added, batch)
}

fn known_from(study: Experiment, all: [Effect]) -> Span {
  var known = Span.new()
  for trial in study.usable_trials() { _ = known.add(row_of(trial, all)) }
  known
}

// Returns the row of an equation that has only this effect.
fn alone(effect: Effect, all: [Effect]) -> List<F64> {
  all.map(other => if other == effect { 1.0 } else { 0.0 })
}

fn row_of(trial: BatchTrial, all: [Effect]) -> List<F64> {
  all.map(effect => effect.coefficient_in(trial))
}

fn rows_of(trials: [Trial], batch: Batch, all: [Effect]) -> List<List<F64>> {
  in_batch(trials, batch).map(trial => row_of(trial, all))
}

// What a proposal promises comes from the same check that the table gets once it has those trials.
fn assess(study: Experiment, take trials: List<Trial>, batch: Batch, wanted: [Effect]) -> Proposal {
  claim result.trials == trials and result.batch == batch
  spec extended = trials_with(study, result.trials, result.batch)
  claim names_every_twin(result, extended, effects.of_trials(study.factors.size, extended))

  before = study.design()
  all_trials = trials_with(study, trials, batch)
  after = Design.new(effects.of_trials(study.factors.size, all_trials), all_trials)
  mixed = wanted.filter(effect => not before.is_clear(effect))
  Proposal {
    trials,
    batch,
    cleared: mixed.filter(effect => after.is_clear(effect)),
    still_mixed: after.unclear_groups()
      .filter(group => group.effects.any(effect => mixed.has(effect))),
  }
}
