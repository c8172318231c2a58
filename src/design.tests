import random
import ./exact
import ./samples { drawn_study, sixteen_trials, trial_from_bits, trials_of }
import ./trial { in_batch }

fn clear_effects(all: [Effect], trials: [BatchTrial]) -> List<Effect> {
  design = Design.new(all, trials)
  all.filter(effect => design.is_clear(effect))
}

test "the textbook design can lose any one tile and still measure each factor" {
  var trials = in_batch(sixteen_trials(), 1)
  _ = trials.remove(each(0..16))
  expect clear_effects(effects.all(7), trials) == effects.all(7)[..8]
}

test "columns that aren't twins can still be mixed" {
  design = Design.new(effects.all(2), in_batch(trials_of("-- +- -+"), 1))
  expect design.groups.size == 4 and design.contrasts.size == 3
  expect design.groups.all(group => design.is_partly_mixed(group))
}

test "no trials measure nothing" { expect Design.new(effects.all(3), []).contrasts.is_empty() }

test "an effect is clear just when exact arithmetic says so" (rows: List<u8>) {
  all = effects.all(each(1, 4))
  trials = in_batch(rows.map(bits => trial_from_bits(bits, 4)), 1)
  expect clear_effects(all, trials) == exact.clear_effects(all, trials)
  expect clear_effects(all, trials) == exact.fitted_alone(all, trials)
}

test "a group is partly mixed just when other groups' columns add up to its own" (seed: u32) {
  set_time_limit(120s)
  study = drawn_study(seed)
  design = study.design()
  apart = exact.clear_effects(design.groups.map(group => group.effects[0]), study.usable_trials())
  for group in design.groups {
    is_apart = apart.has(group.effects[0])
    expect design.is_partly_mixed(group) == not is_apart
    expect design.unclear_groups().has(group) == (not is_apart or group.effects.size > 1)
  }
}

test "rounding doesn't change how much a large design measures" {
  set_time_limit(120s)
  var rng = random.new(1)
  all = effects.all(12)
  drawn = List.filled_by(each(60, 79, 90), _ => trial_from_bits(rng.below(4096), 12))
  trials = in_batch(drawn, 1)
  expect Design.new(all, trials).contrasts.size == exact.rank(all, trials)
}
