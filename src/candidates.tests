import ./samples { trial_from_bits }

test "mending finds an allowed trial whenever there is one" (drawn: List<[Level?; 4]>, bits: u8) {
  rules: List<Combination> = drawn.map(levels => copy levels[..])
  mended = mend(trial_from_bits(bits, 4), [], rules)
  expect (mended is none) == allowed_trials(4, rules).is_empty()
}

test "rules that leave nothing give no trials, however many factors there are" {
  factor_count = each(3, 60)
  var rules: List<Combination> = List.filled(2, List.filled(factor_count, none))
  rules[0][factor_count - 1] = :high
  rules[1][factor_count - 1] = :low
  expect allowed_trials(factor_count, rules).is_empty()
}

// The screen relies on this when it says that no allowed tiles can clear an effect.
test "with up to twelve factors, every allowed trial is a candidate" {
  factor_count = each(1..=12)
  var last_is_high: Combination = List.filled(factor_count, none)
  last_is_high[factor_count - 1] = :high
  expect Set.of(allowed_trials(factor_count, [])).size == 1 << factor_count
  expect Set.of(allowed_trials(factor_count, [last_is_high])).size == 1 << (factor_count - 1)
}

expect allowed_trials(3, [[:high, :high, none]]).size == 6
