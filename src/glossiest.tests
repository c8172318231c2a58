import random
import ./samples { trial_from_bits, trial_of }

// Reads combinations such as "++. .-+", where a dot is a factor that doesn't matter.
fn rules_of(rows: Str) -> List<Combination> {
  rows.words().map(marks => marks.bytes.map(mark => match mark {
    '+' => some(Level.high)
    '-' => some(Level.low)
    else => none
  }))
}

test "the factors that cost the least give way, and ties go to low" {
  expect allowed_trial([10.0, -4.0, 0.0], []) == trial_of("+--")
  expect allowed_trial([10.0, -4.0, 0.0], rules_of("+-.")) == trial_of("++-")
  expect allowed_trial([10.0, -4.0, 0.0], rules_of("+.-")) == trial_of("+-+")
  expect allowed_trial([5.0, 3.0, 3.0], rules_of("++. +.+")) == trial_of("-++")
  expect allowed_trial([3.0, 3.0, 0.0], rules_of("++.")) == trial_of("-+-")
  expect allowed_trial([0.0, 0.0, 1.0], rules_of("--.")) == trial_of("-++")
  expect allowed_trial([1.0, 1.0, 1.0], rules_of("+.. -+. --.")) is none
}

test "rounding error doesn't break a tie" {
  expect allowed_trial([0.1, 0.2, 0.3], rules_of("+.+ .++")) == trial_of("--+")
}

fn drawn_rule(edit rng: random.Rng, factor_count: Size, named: Int) -> Combination {
  var rule: Combination = List.filled(factor_count, none)
  for _ in 0..named {
    rule[rng.below(factor_count)] = if rng.chance(0.5) { :high } else { :low }
  }

  rule
}

test "it finds what trying every trial in whole numbers finds" (seed: u32) {
  var rng = random.new(seed)
  count = each(1, 3, 6, 9)
  spread = each(1, 3, 1000)
  tenths = List.filled_by(count, _ => rng.below(2 * spread + 1) - spread)
  rules = List.filled_by(rng.below(3 * count), _ => drawn_rule(edit rng, count, 2 + rng.below(3)))

  // These are in the order in which they win a tie.
  trials = List.filled_by(1 << count, bits => trial_from_bits(bits, count).reversed())
  var best: Trial? = none, most = Int.min_value()
  for levels in trials {
    gloss = List.filled_by(count, at => if levels[at] == :high { tenths[at] } else { 0 }).sum()
    if gloss > most and forbidden.allows(rules, levels) { (best, most) = (levels, gloss) }
  }

  expect allowed_trial(tenths.map(gain => F64(gain) / 10.0), rules) == best
}

test "fifty separate combinations that all tie don't multiply the work" {
  rules = List.filled_by(50, at => rules_of("{"..".repeat(at)}++{"..".repeat(49 - at)}")[0])
  expect allowed_trial(List.filled(100, 1.0), rules) == trial_of("-+".repeat(50))
}
