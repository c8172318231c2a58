// Combinations of levels that the technician has ruled out.
import ./trial { Level, Trial }

// A level for some of the factors, in the factors' order, and none for those that don't matter.
pub type Combination = List<Level?>

// Returns whether the trial has every level that the combination names.
pub fn matches(combination: Combination, trial: Trial) -> Bool {
  claim result == has_combination(trial, combination)

  for factor, wanted in combination {
    if wanted is not none and trial.get(factor) != wanted { return false }
  }

  true
}

pub fn allows(rules: [Combination], trial: Trial) -> Bool {
  claim result == is_allowed(trial, rules)

  not rules.any(rule => matches(rule, trial))
}

pub spec fn has_combination(trial: Trial, combination: Combination) -> Bool {
  every factor, wanted in combination { wanted is none or trial.get(factor) == wanted }
}

pub spec fn is_allowed(trial: Trial, rules: [Combination]) -> Bool {
  every rule in rules { not has_combination(trial, rule) }
}

test "a rule forbids a trial only if all of its levels match" {
  rules: List<Combination> = [[:high, none, :low]]
  expect not allows(rules, [:high, :low, :low]) and not allows(rules, [:high, :high, :low])
  expect allows(rules, [:high, :low, :high]) and allows(rules, [:low, :low, :low])
}
