// Proposes extra trials, to separate effects that the table leaves mixed.
//
// A trial gives an equation in the effects, whose coefficients are its row. An effect is clear once
// some combination of the rows has that effect alone.
import ./candidates
import ./design { Design }
import ./effects { Effect }
import ./experiment { Experiment }
import ./forbidden { is_allowed }
import ./span { Span }
import ./trial { Trial }

// `cleared` and `still_mixed` divide up the wanted effects that were mixed before these trials.
pub data Proposal { trials: List<Trial>, cleared: List<Effect>, still_mixed: List<Effect> }

// Proposes the fewest trials that tell as much as all the candidates would. Each adds a new
// equation, and is the one that differs most from what's known by then.
pub fn separate_all(study: Experiment) -> Proposal {
  claim every trial in result.trials { is_allowed(trial, study.rules) }

  all = effects.all(study.factors.size)
  var known = Span.new()
  for trial in study.usable_trials() { _ = known.add(row_of(trial, all)) }

  pool = candidates.allowed_trials(study.factors.size, study.rules)
  picks = known.add_farthest_first(pool.map(trial => row_of(trial, all)))
  assess(study, picks.map(at => pool[at]), all)
}

fn row_of(trial: Trial, all: [Effect]) -> List<F64> { all.map(effect => effect.sign_in(trial)) }

// What a proposal promises comes from the same check that the table gets once it has those trials.
fn assess(study: Experiment, take trials: List<Trial>, wanted: [Effect]) -> Proposal {
  before = study.design()
  after = Design.new(effects.all(study.factors.size), study.usable_trials() + trials)
  mixed = wanted.filter(effect => not before.is_clear(effect))
  Proposal {
    trials,
    cleared: mixed.filter(effect => after.is_clear(effect)),
    still_mixed: mixed.filter(effect => not after.is_clear(effect)),
  }
}
