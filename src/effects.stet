// The effects that an experiment is about, and which of them a set of trials can't tell apart.
import ./trial { Batch, BatchTrial, factor_letter }

// `average` is the base batch's, and `shift` is how much glossier another batch is. `main` is what
// one factor does, and `pair` is how much that depends on another factor.
pub type Effect = average | shift(Batch) | main(Size) | pair(Size, Size)

// Effects whose columns are identical or exactly opposite. Only `groups` can make one, and the
// check and the estimates speak only of whole groups, so that no effect gets sole credit.
pub type Group {
  pub readonly effects: List<Effect>,
  // Those whose columns are opposite to the first one's.
  pub readonly opposed: List<Effect>,
}

// Returns the effects of this many factors, with the simplest first.
pub fn all(factor_count: Size) -> List<Effect> {
  claim every effect: Effect { result.has(effect) == is_effect_of(effect, factor_count) }

  var effects: List<Effect> = [:average]
  for factor in 0..factor_count { effects.push(:main(factor)) }

  for first in 0..factor_count {
    for second in first + 1..factor_count {
      invariant lists_effects_before(effects, factor_count, first, second)

      effects.push(:pair(first, second))
    }
  }

  effects
}

pub spec fn is_effect_of(effect: Effect, factor_count: Int) -> Bool {
  match effect {
    :average => true
    :shift(_) => false
    :main(factor) => factor < factor_count
    :pair(first, second) => first < second < factor_count
  }
}

// Returns whether all that's missing is the pairs from this one on.
spec fn lists_effects_before(
  effects: [Effect],
  factor_count: Int,
  first: Int,
  second: Int,
) -> Bool {
  every effect: Effect {
    is_to_come = effect is :pair(a, b) and (a > first or (a == first and b >= second))
    effects.has(effect) == (is_effect_of(effect, factor_count) and not is_to_come)
  }
}

// Returns the effects of the factors, and just after the average a shift for each of the trials'
// batches but the lowest, which is the base.
pub fn of_trials(factor_count: Size, trials: [BatchTrial]) -> List<Effect> {
  claim every effect: Effect {
    result.has(effect) == (is_effect_of(effect, factor_count) or is_shift_of(effect, trials))
  }

  of_factors = all(factor_count)
  of_factors[..1] + shifts(trials) + of_factors[1..]
}

spec fn is_shift_of(effect: Effect, trials: [BatchTrial]) -> Bool {
  effect is :shift(batch)
    and (any trial in trials { trial.batch == batch })
    and any trial in trials { trial.batch < batch }
}

// Returns the lowest of the trials' batches, or none if there are no trials.
pub fn base_batch(trials: [BatchTrial]) -> Batch? {
  claim (result is none) == trials.is_empty()
  claim if result is some(base) {
    (any trial in trials { trial.batch == base }) and every trial in trials { base <= trial.batch }
  }

  trials.map(trial => trial.batch).min()
}

fn shifts(trials: [BatchTrial]) -> List<Effect> {
  claim every effect: Effect { result.has(effect) == is_shift_of(effect, trials) }

  base = base_batch(trials)
  var batches = List<Batch>()
  for at, trial in trials {
    invariant every batch: Batch {
      batches.has(batch) == (batch != base and any done in trials[..at] { done.batch == batch })
    }

    if trial.batch != base { batches.push_unique(trial.batch) }
  }

  batches.sorted().map(batch => Effect.shift(batch))
}

// Returns whether the effect's column has a plus for this trial.
pub fn Effect.is_plus(self, trial: BatchTrial) -> Bool {
  claim (if result { 1 } else { -1 }) == entry(self, trial)

  match self {
    :average => true
    :shift(batch) => trial.batch == batch
    :main(factor) => trial.levels[factor] == :high
    :pair(first, second) => trial.levels[first] == trial.levels[second]
  }
}

// Returns the effect's entry in the equation for this trial's gloss. That's its sign, but a shift
// adds nothing outside its batch, so its entries are 1 higher. That makes the average the base's.
pub fn Effect.coefficient_in(self, trial: BatchTrial) -> F64 {
  sign = if @is_plus(trial) { 1.0 } else { -1.0 }
  if self is :shift(_) { sign + 1.0 } else { sign }
}

// Returns the effect's size for each unit of its column's weight in the gloss. An effect is the
// whole change from minus to plus, which is two units, but the average is just itself.
pub fn Effect.scale(self) -> F64 {
  if self == :average { 1.0 } else { 2.0 }
}

pub fn Effect.label(self) -> Text {
  match self {
    :average => "average"
    :shift(batch) => "batch {batch}"
    :main(factor) => factor_letter(factor)
    :pair(first, second) => factor_letter(first) + factor_letter(second)
  }
}

// An entry of an effect's column as the textbooks define it: the product of its factors' signs.
pub spec fn entry(effect: Effect, trial: BatchTrial) -> Int {
  match effect {
    :average => 1
    :shift(batch) => if trial.batch == batch { 1 } else { -1 }
    :main(factor) => sign(trial, factor)
    :pair(first, second) => sign(trial, first) * sign(trial, second)
  }
}

spec fn sign(trial: BatchTrial, factor: Int) -> Int {
  if trial.levels.get(factor) == :high { 1 } else { -1 }
}

pub spec fn are_twins(a: Effect, b: Effect, trials: [BatchTrial]) -> Bool {
  (every trial in trials { entry(a, trial) == entry(b, trial) })
    or (every trial in trials { entry(a, trial) == -entry(b, trial) })
}

// Returns 1 or -1, for the sign that the group gives to this member.
pub spec fn sign_within(group: Group, member: Effect) -> Int {
  if group.opposed.has(member) { -1 } else { 1 }
}

// Returns whether each effect is in exactly one group, with all of its twins and nothing else, and
// is marked as opposed just if its column is opposite to the first one's.
pub spec fn are_groups_of(found: [Group], effects: [Effect], trials: [BatchTrial]) -> Bool {
  (every effect in effects {
    any group in found { group.effects.has(effect) }
  })
    and (every group in found { is_group_of(group, effects, trials) })
    and are_disjoint(found)
}

pub spec fn is_group_of(group: Group, effects: [Effect], trials: [BatchTrial]) -> Bool {
  group.effects.size > 0
    and not group.opposed.has(group.effects[0])
    and every member in group.effects {
      effects.has(member)
        and (every other in effects {
          group.effects.has(other) == are_twins(member, other, trials)
        })
        and every trial in trials {
          entry(member, trial) == sign_within(group, member) * entry(group.effects[0], trial)
        }
    }
}

pub spec fn are_disjoint(found: [Group]) -> Bool {
  every later in 0..found.size {
    every earlier in 0..later {
      every member in found[later].effects { not found[earlier].effects.has(member) }
    }
  }
}

fn cannot_tell_apart(a: Effect, b: Effect, trials: [BatchTrial]) -> Bool {
  claim result == are_twins(a, b, trials)

  trials.all(trial => a.is_plus(trial) == b.is_plus(trial))
    or trials.all(trial => a.is_plus(trial) != b.is_plus(trial))
}

// Sorts the effects into groups, keeping their order both among the groups and within each.
pub fn groups(effects: [Effect], trials: [BatchTrial]) -> List<Group> {
  // No effect is left out, and wherever one is, all of its twins are, and nothing else is.
  claim are_groups_of(result, effects, trials)

  var found = List<Group>()
  for at, effect in effects {
    invariant every done in effects[..at] {
      any group in found { group.effects.has(done) }
    }

    invariant every group in found { is_group_of(group, effects, trials) }
    invariant are_disjoint(found)

    if found.any(group => group.effects.has(effect)) { continue }
    twins = effects.filter(other => cannot_tell_apart(effect, other, trials))
    opposed =
      twins.filter(twin => trials.any(trial => twin.is_plus(trial) != effect.is_plus(trial)))
    prove every earlier in effects[..at] { not are_twins(effect, earlier, trials) }
    prove twins.size > 0 and twins[0] == effect
    prove is_group_of(Group { effects: twins, opposed }, effects, trials)
    found.push(Group { effects: twins, opposed })
  }

  found
}

// Names all of the group's effects, as in "A = -BC". The spaces let a long chain wrap between
// names.
pub fn Group.label(self) -> Text {
  @effects
    .map(effect => if @opposed.has(effect) { "-{effect.label()}" } else { effect.label() })
    .join(" = ")
}
