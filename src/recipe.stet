// The best tile to make next, going by the factors' own estimates.
import ./estimates { Report }
import ./experiment { Experiment }
import ./glossiest
import ./trial { Level, Trial }
import ./wording { shows_as_zero }

// `favored` has the level that each factor's estimate favors, or none if it's undecided. `levels`
// departs from that only to avoid a forbidden combination.
pub data Recipe { levels: Trial, favored: List<Level?> }

pub table NoRecipe | message: Str {
  nothing_counts   | "No factor counts: none has an estimate that stands alone and isn't 0.00."
  all_forbidden    | "Every possible tile has a forbidden combination, so there's no recipe."
}

// `report` has the study's estimates.
pub fn best(study: Experiment, report: Report) -> Recipe {
  gains = List.filled_by(study.factors.size, factor => gain_of(factor, report))
  if gains.all(gain => gain is none) { fail NoRecipe.nothing_counts }

  levels = glossiest.allowed_trial(gains.map(gain => gain else 0.0), study.rules)
    else fail NoRecipe.all_forbidden
  Recipe { levels, favored: gains.map(gain => glossiest.better_level(try gain)) }
}

// Returns the factor's estimate, if it counts.
fn gain_of(factor: Size, report: Report) -> F64? {
  own = try report.estimates.first_where(estimate => {
    estimate.contrast.terms.size == 1 and estimate.contrast.leader() == :main(factor)
  })

  if shows_as_zero(own.value) { none } else { own.value }
}
