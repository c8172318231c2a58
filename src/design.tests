import random
import ./exact
import ./samples { drawn_study, sixteen_trials, trial_from_bits, trials_of }
import ./trial { Batch, in_batch }
import ./wording

fn clear_effects(all: [Effect], trials: [BatchTrial]) -> List<Effect> {
  design = Design.new(all, trials)
  all.filter(effect => design.is_clear(effect))
}

test "the textbook design can lose any one tile and still measure each factor" {
  var trials = in_batch(sixteen_trials(), 1)
  _ = trials.remove(each(0..16))
  expect clear_effects(effects.all(7), trials) == effects.all(7)[..8]
}

test "columns that aren't twins can still be mixed" {
  design = Design.new(effects.all(2), in_batch(trials_of("-- +- -+"), 1))
  expect design.groups.size == 4 and design.contrasts.size == 3
  expect design.groups.all(group => design.is_partly_mixed(group))
}

test "no trials measure nothing" { expect Design.new(effects.all(3), []).contrasts.is_empty() }

test "an effect is clear just when exact arithmetic says so" (rows: List<u8>) {
  all = effects.all(each(1, 4))
  trials = in_batch(rows.map(bits => trial_from_bits(bits, 4)), 1)
  expect clear_effects(all, trials) == exact.clear_effects(all, trials)
  expect clear_effects(all, trials) == exact.fitted_alone(all, trials)
}

test "a group is partly mixed just when other groups' columns add up to its own" (seed: u32) {
  set_time_limit(120s)
  study = drawn_study(seed)
  design = study.design()
  trials = study.usable_trials()
  for group in design.groups {
    is_apart = exact.stand_apart(group.effects, exact.effects_of(7, trials), trials)
    expect design.is_partly_mixed(group) == not is_apart
    expect design.unclear_groups().has(group) == (not is_apart or group.effects.size > 1)
  }
}

test "rounding doesn't change how much a large design measures" {
  set_time_limit(120s)
  var rng = random.new(1)
  all = effects.all(12)
  drawn = List.filled_by(each(60, 79, 90), _ => trial_from_bits(rng.below(4096), 12))
  trials = in_batch(drawn, 1)
  expect Design.new(all, trials).contrasts.size == exact.rank(all, trials)
}

fn formulas(trials: [BatchTrial]) -> Text {
  design = Design.new(effects.of_trials(1, trials), trials)
  design.contrasts.map(contrast => wording.formula(contrast)).join(", ")
}

test "a shift's twin is measured with it, and is also in the base's average" {
  (low, high) = (trials_of("-"), trials_of("+"))
  expect formulas(in_batch(low, 1) + in_batch(high, 2)) == "average - 0.5 A, batch 2 + A"
  expect formulas(in_batch(high, 1) + in_batch(low, 2)) == "average + 0.5 A, batch 2 - A"
  expect formulas(in_batch(low + high, 1) + in_batch(low, 2)) == "average, batch 2, A"
}

test "with batches, each contrast is what exact arithmetic says" (rows: List<u8>) {
  trials = rows.map(bits => BatchTrial {
    levels: trial_from_bits(bits, 3),
    batch: Batch(1 + Int(bits) / 8 % 4),
  })

  design = Design.new(effects.of_trials(3, trials), trials)
  wanted = exact.fit(exact.effects_of(3, trials), trials, List.filled(trials.size, 0))
  expect design.contrasts.map(contrast => contrast.leader()) == wanted.map(fit => fit.terms[0].0)
  for at, contrast in design.contrasts {
    expect contrast.terms.size == wanted[at].terms.size
    for (effect, weight) in wanted[at].terms {
      expect contrast.terms.any(term => term.effect == effect and is_zero(term.weight - weight))
    }
  }
}
