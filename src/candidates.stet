// The allowed trials that follow-up tiles are chosen from.
import random
import ./forbidden { Combination, allows, is_allowed, matches }
import ./trial { Level, Trial }

// With more factors than this there are too many trials to list, so a sample stands in for them.
const most_factors_to_list = 12
const random_trials = 500

pub fn lists_every_trial(factor_count: Size) -> Bool { factor_count <= most_factors_to_list }

pub fn allowed_trials(factor_count: Size, rules: [Combination]) -> List<Trial> {
  claim every trial in result { is_allowed(trial, rules) }

  if lists_every_trial(factor_count) {
    every_trial(factor_count).filter(trial => allows(rules, trial))
  } else {
    sample(factor_count, rules)
  }
}

fn every_trial(factor_count: Size) -> List<Trial> {
  List.filled_by(1 << factor_count, bits => {
    List.filled_by(factor_count, factor => if ((bits >> factor) & 1) == 1 { :high } else { :low })
  })
}

// The trials within two flips of any one are enough to separate every effect, unless rules get in
// the way. The random ones are further apart, so they usually measure the effects better.
fn sample(factor_count: Size, rules: [Combination]) -> List<Trial> {
  claim every trial in result { is_allowed(trial, rules) }

  start = mend(List.filled(factor_count, Level.low), [], rules) else return []
  var found: List<Trial> = [start]
  for first in 0..factor_count {
    for second in first..factor_count {
      flips: List<Size> = if first == second { [first] } else { [first, second] }
      if mend(trial.flipped(start, flips), flips, rules) is some(near) { found.push(near) }
    }
  }

  // The seed is fixed, so that the same experiment always gets the same suggestion.
  var rng = random.new(0)
  for _ in 0..random_trials {
    wish: Trial = List.filled_by(factor_count, _ => if rng.chance(0.5) { :high } else { :low })
    if mend(wish, [], rules) is some(near) { found.push(near) }
  }

  found
}

// Flips factors other than the `fixed` ones until the trial is allowed, or returns none if no such
// flips can do it. The rule that leaves the least choice goes first, so that dead ends show early.
fn mend(wish: Trial, fixed: [Size], rules: [Combination]) -> Trial? {
  claim if result is some(mended) { is_allowed(mended, rules) }

  matching = rules.filter(rule => matches(rule, wish))
  if matching.is_empty() { return wish }

  choices = matching.map(rule => free_factors(rule, fixed)).min_by(factors => factors.size)
    else panic("some rule matches")
  var settled = copy fixed
  for factor in choices {
    settled.push(factor)
    if mend(trial.flipped(wish, [factor]), settled, rules) is some(mended) { return mended }
  }

  none
}

fn free_factors(rule: Combination, fixed: [Size]) -> List<Size> {
  var free = List<Size>()
  for factor, level in rule {
    if level is not none and not fixed.has(factor) { free.push(factor) }
  }

  free
}
