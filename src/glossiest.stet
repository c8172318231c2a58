// Finds the allowed trial that should give the most gloss.
//
// It starts with each factor at its better level. While that has a forbidden combination, one of
// the combination's factors has to give way, so it tries each in turn.
import ./forbidden { Combination, is_allowed, matches }
import ./span { is_zero }
import ./trial { Level, Trial, flipped }

// `cheapest_first` orders the factors by how much is lost when each gives way.
data Search { gains: [F64], rules: [Combination], cheapest_first: [Size] }

pub fn better_level(gain: F64) -> Level {
  if gain > 0.0 { :high } else { :low }
}

// `gains` has how much glossier each factor is when it's high. Ties go to low, in the factors'
// order. Returns none if every trial is forbidden.
pub fn allowed_trial(gains: [F64], rules: [Combination]) -> Trial? {
  claim if result is some(best) { best.size == gains.size and is_allowed(best, rules) }

  // Nothing gives way unless it has to.
  spec ideal = gains.map(gain => better_level(gain))
  claim if is_allowed(ideal, rules) { result == ideal }

  wish: Trial = gains.map(gain => better_level(gain))
  var factors: List<Size> = List.filled_by(gains.size, at => at)
  factors.sort_with((a, b) => is_better(flipped(wish, [a]), flipped(wish, [b]), gains))
  Search { gains, rules, cheapest_first: factors }.improve(none, wish, [])
}

// Returns the best allowed trial that has the wish's levels for the `fixed` factors, or else
// `rival` if none of them beats it. The wish has every other factor at its better level.
fn Search.improve(self, take rival: Trial?, wish: Trial, fixed: [Size]) -> Trial? {
  claim result == rival
    or (result is some(best) and best.size == wish.size and is_allowed(best, @rules))
  claim if rival is none and is_allowed(wish, @rules) { result == wish }

  // Each combination that the wish has gives a choice of factors. The narrowest goes first, so that
  // dead ends show early.
  free = @cheapest_first.filter(factor => not fixed.has(factor))
  choices = @rules
    .filter(rule => matches(rule, wish))
    .map(rule => free.filter(factor => rule[factor] is not none))
    .sorted_by(factors => factors.size)
  if rival is some(found) and not is_better(at_best(wish, choices), found, @gains) { return rival }
  if choices.is_empty() { return wish }

  var best = rival, settled = copy fixed
  for factor in choices[0] {
    settled.push(factor)
    best = @improve(best, flipped(wish, [factor]), settled)
  }

  best
}

// Returns a trial that no way of making these choices can beat, though it may not be allowed.
// Choices that share no factor each cost at least their cheapest.
fn at_best(wish: Trial, choices: [List<Size>]) -> Trial {
  var counted = List<Size>(), flips = List<Size>()
  for factors in choices {
    if factors.any(factor => counted.has(factor)) { continue }
    counted.extend(factors)
    flips.extend(factors.first_items(1))
  }

  flipped(wish, flips)
}

fn is_better(one: Trial, other: Trial, gains: [F64]) -> Bool {
  differing = List.filled_by(gains.size, at => at).filter(at => one[at] != other[at])
  lead = differing.sum(at => if one[at] == :high { gains[at] } else { -gains[at] })
  if is_zero(lead) { differing.first() is some(at) and one[at] == :low } else { lead > 0.0 }
}
