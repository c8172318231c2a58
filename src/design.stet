// What a set of trials can measure.
//
// Twins aren't the only trouble. A column can also be a combination of several others, as often
// happens once tiles have broken. So the groups are taken simplest first, and each whose column is
// new gets a contrast. Any other group is added to the contrasts that it would leak into.
part proofs/design

import ./effects { Effect, Group }
import ./span { Span, is_zero, length }
import ./trial { BatchTrial }

pub data Term { effect: Effect, weight: F64 }

// One number that the trials can measure, which is the sum of these effects times their weights.
// The first has weight 1.
pub data Contrast { terms: List<Term> }

pub type Design {
  pub readonly groups: List<Group>,
  pub readonly contrasts: List<Contrast>,
  // The column of each contrast's first effect.
  columns: Span,
}

// `values` has the size of each contrast, and `misfit` is the root of the sum of the squared
// misses.
pub data Fit { values: List<F64>, misfit: F64 }

// Returns whether the terms have either all of a set of twins or none of them. The one
// exception is that the average's name a shift's twins without the shift, since the base has none.
pub spec fn keeps_twins_together(terms: [Term], all: [Effect], trials: [BatchTrial]) -> Bool {
  every term in terms {
    every other in all {
      if effects.are_twins(term.effect, other, trials) {
        (other is :shift(_) and terms[0].effect is :average and term.effect is not :average)
          or any twin in terms { twin.effect == other }
      }
    }
  }
}

// Returns whether no term has weight zero, and twins have the same weight, which is negated if
// their columns are opposite.
pub spec fn shares_credit(terms: [Term], trials: [BatchTrial]) -> Bool {
  (every term in terms { term.weight != 0.0 }) and every term in terms {
    every twin in terms { weighs_alike(term, twin, trials) }
  }
}

// The average is in other units than the rest, so its twins have half its weight.
spec fn weighs_alike(term: Term, twin: Term, trials: [BatchTrial]) -> Bool {
  share = if term.effect is :average { term.weight * 0.5 } else { term.weight }
  if twin.effect is not :average and effects.are_twins(term.effect, twin.effect, trials) {
    every trial in trials {
      is_opposite = effects.entry(term.effect, trial) != effects.entry(twin.effect, trial)
      identical(twin.weight, if is_opposite { -share } else { share })
    }
  } else {
    true
  }
}

// Returns whether every effect that the design calls clear is without a twin.
pub spec fn clears_no_twin(design: Design, all: [Effect], trials: [BatchTrial]) -> Bool {
  every effect in all {
    every other in all {
      if other != effect and effects.are_twins(effect, other, trials) {
        not design.is_clear(effect)
      }
    }
  }
}

pub fn Contrast.leader(self) -> Effect { @terms[0].effect }

// `all` lists the effects, with the simplest first.
pub fn Design.new(all: [Effect], trials: [BatchTrial]) -> Design {
  claim every contrast in result.contrasts { keeps_twins_together(contrast.terms, all, trials) }
  claim effects.are_groups_of(result.groups, all, trials)
  claim clears_no_twin(result, all, trials)
  claim every contrast in result.contrasts { shares_credit(contrast.terms, trials) }

  groups = effects.groups(all, trials)
  var columns = Span.new(), contrasts = List<Contrast>()
  for done, group in groups {
    invariant every contrast in contrasts {
      is_built_from(contrast.terms, groups, done, all, trials)
    }

    column = trials.map(trial => group.effects[0].coefficient_in(trial))
    if columns.add(column) {
      // A shift's twins, unlike the shift, also act on the base, where each is at one level. So
      // they leak into the average.
      if group.effects[0] is :shift(_) {
        edit average = contrasts.first_where(contrast => contrast.leader() == :average)
          else panic("the average is simpler than a shift")
        whole_group = terms_of(group, -1.0, :average)
        twins = whole_group.filter(term => term.effect is not :shift(_))
        proof adding_twins_of_a_shift(
          average.terms,
          whole_group,
          twins,
          -1.0,
          groups,
          done,
          all,
          trials,
        )
        average.terms.append(twins)
      }

      terms = terms_of(group, 1.0, group.effects[0])
      proof adding_a_group([], terms, 1.0 * group.effects[0].scale(), groups, done, all, trials)
      contrasts.push(Contrast { terms })
      continue
    }

    for at, weight in columns.weights(column) {
      invariant every other, contrast in contrasts {
        is_built_from(contrast.terms, groups, if other < at { done + 1 } else { done }, all, trials)
      }

      if is_zero(weight) { continue }
      leader = contrasts[at].leader()
      terms = terms_of(group, weight, leader)
      proof adding_a_group(
        contrasts[at].terms,
        terms,
        weight * leader.scale(),
        groups,
        done,
        all,
        trials,
      )
      contrasts[at].terms.append(terms)
    }
  }

  Design { groups, contrasts, columns }
}

// Returns the terms that a group adds to the contrast that begins with `leader`, where `weight` is
// how much of the leader's column is in the group's.
fn terms_of(group: Group, weight: F64, leader: Effect) -> List<Term> {
  claim are_terms_of(result, group, weight * leader.scale())

  group.effects.map(effect => Term {
    effect,
    weight: weight_of(effect, group, weight * leader.scale()),
  })
}

fn weight_of(member: Effect, group: Group, whole: F64) -> F64 {
  claim identical(result, member_weight(member, group, whole))

  size = whole / member.scale()
  prove identical(whole / 2.0, whole * 0.5) and identical(whole / 1.0, whole)
  if group.opposed.has(member) { -size } else { size }
}

// Returns whether the effect can be measured with no other mixed in.
pub fn Design.is_clear(self, effect: Effect) -> Bool {
  claim result == any contrast in @contrasts {
    contrast.terms.size == 1 and contrast.terms[0].effect == effect
  }

  @contrasts.any(contrast => contrast.terms.size == 1 and contrast.leader() == effect)
}

pub fn Design.unclear_groups(self) -> List<Group> {
  @groups.filter(group => not @is_clear(group.effects[0]))
}

// Returns whether the group is mixed with effects outside it.
pub fn Design.is_partly_mixed(self, group: Group) -> Bool {
  not @contrasts.any(contrast => {
    contrast.terms.size == group.effects.size and contrast.leader() == group.effects[0]
  })
}

// `results` has a measurement for each trial.
pub fn Design.fit(self, results: [F64]) -> Fit {
  weights = @columns.weights(results)
  Fit {
    values: List.filled_by(weights.size, at => weights[at] * @contrasts[at].leader().scale()),
    misfit: length(@columns.remainder(results)),
  }
}

// Returns the standard error of the contrast at this position, as a multiple of one tile's.
pub fn Design.noise(self, at: Size) -> F64 {
  @columns.weight_deviation(at) * @contrasts[at].leader().scale()
}
