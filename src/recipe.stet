// The best tile to make next, going by the factors' own estimates.
import ./effects { Effect }
import ./estimates { Estimate, Report }
import ./experiment { Experiment }
import ./forbidden { is_allowed }
import ./glossiest
import ./trial { Level, Trial }
import ./wording { shows_as_zero }

// `favored` has the level that each factor's estimate favors, or none if it's undecided. `levels`
// departs from that only to avoid a forbidden combination.
pub data Recipe { levels: Trial, favored: List<Level?> }

pub table NoRecipe | message: Str {
  nothing_counts   | "No factor counts: none has an estimate that stands alone and isn't 0.00."
  all_forbidden    | "Every possible tile has a forbidden combination, so there's no recipe."
}

// `report` has the study's estimates.
pub fn best(study: Experiment, report: Report) -> Recipe {
  // She's never told to make a forbidden tile.
  claim if succeeds {
    result.levels.size == study.factors.size and is_allowed(result.levels, study.rules)
  }

  // A factor favors the level that its own estimate points to, and is undecided without one.
  claim if succeeds {
    result.favored.size == study.factors.size and every factor, favored in result.favored {
      if favored is some(level) {
        any own in report.estimates {
          counts_for(own, factor) and (level == :high) == (own.value > 0.0)
        }
      } else {
        every other in report.estimates { not counts_for(other, factor) }
      }
    }
  }

  // Unless that's forbidden, each factor is at the level that it favors, or else low.
  claim if succeeds {
    ideal = result.favored.map(favored => favored else Level.low)
    if is_allowed(ideal, study.rules) { result.levels == ideal }
  }

  claim if succeeds {
    any favored in result.favored { favored is not none }
  }

  gains = List.filled_by(study.factors.size, factor => gain_of(factor, report))
  if gains.all(gain => gain is none) { fail NoRecipe.nothing_counts }

  levels = glossiest.allowed_trial(gains.map(gain => gain else 0.0), study.rules)
    else fail NoRecipe.all_forbidden
  Recipe { levels, favored: gains.map(gain => glossiest.better_level(try gain)) }
}

// Returns the factor's estimate, if it counts.
fn gain_of(factor: Size, report: Report) -> F64? {
  own = try report.estimates.first_where(estimate => {
    estimate.contrast.terms.size == 1
      and estimate.contrast.leader() == :main(factor)
      and not shows_as_zero(estimate.value)
  })

  own.value
}

spec fn counts_for(estimate: Estimate, factor: Int) -> Bool {
  estimate.contrast.terms is [only]
    and only.effect is :main(named)
    and named == factor
    and not shows_as_zero(estimate.value)
}

// A factor that has a twin among the measured tiles gets no credit in the recipe.
pub proof fn a_twin_is_undecided(study: Experiment, factor: Size, twin: Effect) {
  spec trials = study.readings().map(reading => reading.trial)

  require factor < study.factors.size and twin != :main(factor)
  require effects.of_trials(study.factors.size, trials).has(twin)
  require effects.are_twins(:main(factor), twin, trials)

  claim if estimates.report(study) returns report {
    if best(study, report) returns found { found.favored[factor] is none }
  }
}
