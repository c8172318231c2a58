import random
import ./exact
import ./samples {
  drawn_study, measure, sixteen_trials, study_of, study_with_factors, trial_from_bits, trials_of,
}
import ./span { is_zero }
import ./trial { Batch, BatchTrial }

test "a repeated design gives the effects and errors that are worked out by hand" {
  var study = study_of(trials_of("------- ------- +------ +------"))
  for row, gloss in [1000, 1200, 2000, 2600] { measure(edit study, row, gloss) }

  // The means are 11 and 23. The squared misses add up to 20, for a variance of 10.
  found = report(study)
  expect found.spare_tiles == 2 and found.estimates.size == 2
  expect is_zero(found.estimates[0].value - 17.0) and is_zero(found.estimates[1].value - 12.0)
  expect found.estimates[1].standard_error is some(error) and is_zero(error - 10.0.sqrt())
}

test "an unbalanced design gives the effects and errors that are worked out by hand" {
  var study = study_of(trials_of("------- +------ ------- +------ -------"))
  for row, gloss in [1000, 9900, 1200, 2000, 1700] { measure(edit study, row, gloss) }
  study.toggle_broken(1)

  // The means are 13, of three tiles, and 20, of one. The average is halfway between those, and
  // isn't the tiles' mean. The squared misses add up to 26, for a variance of 13.
  [average, heat] = report(study).estimates else panic("only heat was varied")
  error = (13.0 / 3.0 + 13.0).sqrt()
  expect is_near(average.value, 16.5) and is_near(average.standard_error, error / 2.0)
  expect is_near(heat.value, 7.0) and is_near(heat.standard_error, error)
}

fn is_near(found: F64?, wanted: F64?) -> Bool {
  if found is some(a) and wanted is some(b) { return (a - b).abs() < 1e-8 }
  found is none and wanted is none
}

fn expect_exact_fit(study: Experiment) {
  (measured, wanted) = (exact.measured_trials(study), exact.fit_study(study))
  found = report(study)
  expect found.measured_tiles == measured.size and found.spare_tiles == measured.size - wanted.size
  expect found.estimates.size == wanted.size
  for at, estimate in found.estimates {
    expect is_near(estimate.value, wanted[at].value)
    expect is_near(estimate.standard_error, wanted[at].standard_error)
    expect estimate.contrast.terms.size == wanted[at].terms.size
    for (effect, weight) in wanted[at].terms {
      term = estimate.contrast.terms.first_where(named => named.effect == effect)
      expect is_near(term?.weight, weight)
    }
  }
}

test "scattered glosses on an unbalanced table give the exact estimates and errors" (seed: u32) {
  set_time_limit(120s)
  expect_exact_fit(drawn_study(seed))
}

test "a table of random tiles with many to spare gives the exact estimates and errors" (seed: u32) {
  set_time_limit(120s)
  var rng = random.new(seed), study = study_with_factors(5)
  for row in 0..30 {
    study.add_tile(trial_from_bits(rng.below(32), 5))
    measure(edit study, row, rng.below(10_000))
  }

  expect_exact_fit(study)
}

// Thirteen factors have 92 effects. Rounding is at its worst with about as many tiles as that.
test "rounding doesn't spoil the fit of a large table" {
  set_time_limit(120s)
  var rng = random.new(1), study = study_with_factors(13)
  for row in 0..each(70, 91, 93) {
    study.add_tile(trial_from_bits(rng.below(1 << 13), 13))
    measure(edit study, row, rng.below(10_000))
  }

  expect_exact_fit(study)
}

fn size_in(truth: Map<effects.Effect, Int>, effect: effects.Effect) -> Int {
  truth.get(effect) else panic("every effect has a size")
}

test "an estimate is the true size of just the effects that it names" (rows: List<u8>, seed: u32) {
  var rng = random.new(seed)
  all = effects.all(7)
  truth = Map.of(
    all,
    effect => (effect, if effect == :average { 5000 } else { 2 * rng.between(-99, 99) }),
  )

  var study = study_of(rows.map(bits => trial_from_bits(bits, 7)))
  for row in 0..rows.size {
    trial = BatchTrial { levels: study.tiles[row].levels, batch: 1 }
    shift = all[1..].sum(effect => exact.sign_of(effect, trial) * size_in(truth, effect) / 2)
    measure(edit study, row, 5000 + shift)
  }

  expect_true_sizes(study, truth)
}

fn expect_true_sizes(study: Experiment, truth: Map<effects.Effect, Int>) {
  for estimate in report(study).estimates {
    var named = 0.0
    for term in estimate.contrast.terms {
      named += term.weight * F64(size_in(truth, term.effect)) / 100.0
    }

    expect is_zero(estimate.value - named)
  }
}

test "with drifts, an estimate is the true size of just the effects that it names" (
  rows: List<u8>,
  seed: u32,
) {
  var rng = random.new(seed), study = study_with_factors(3)
  for bits in rows {
    study.add_tile(trial_from_bits(bits, 3), Batch(1 + Int(bits) / 8 % 4))
  }

  // Each batch has a gloss of its own, which the factors then move.
  usual = List.filled_by(5, _ => rng.between(3000, 7000))
  of_factors = effects.all(3)[1..]
  var truth = Map.of(of_factors, effect => (effect, 2 * rng.between(-99, 99)))
  for row, trial in study.usable_trials() {
    moved = of_factors.sum(effect => exact.sign_of(effect, trial) * size_in(truth, effect) / 2)
    measure(edit study, row, usual[trial.batch] + moved)
  }

  base = study.tiles.map(tile => tile.batch).min() else return
  truth[:average] = usual[base]
  for batch in 1..=4 { truth[:shift(Batch(batch))] = usual[batch] - usual[base] }
  expect report(study).base == base
  expect_true_sizes(study, truth)
}

test "a broken tile gives the same answers as one that was never there" (
  glosses: [u16; 16],
  broken: u16,
) {
  var with_broken = study_of(sixteen_trials()), without = study_of([])
  for row, levels in sixteen_trials() {
    measure(edit with_broken, row, glosses[row])
    if ((broken >> row) & 1) == 1 {
      with_broken.toggle_broken(row)
    } else {
      without.add_tile(levels)
      measure(edit without, without.tiles.size - 1, glosses[row])
    }
  }

  expect report(with_broken) == report(without)
  expect with_broken.design() == without.design()
}

test "a tile that hasn't been measured separates nothing" {
  var study = study_of(sixteen_trials())
  for row in 0..16 { measure(edit study, row, 100 * row * row) }
  before = report(study)
  study.add_tile(trial_from_bits(1, 7))
  expect report(study) == before
}

test "a drift changes no standard error, and no estimate but the average's and the shifts'" (
  seed: u32,
  choice: u8,
  drift: u32,
) {
  set_time_limit(120s)
  study = drawn_study(seed)
  batch = study.tiles[choice % study.tiles.size].batch
  var drifted = copy study
  for row, tile in study.tiles {
    if tile.batch == batch and tile.is_measured() and tile.gloss is some(gloss) {
      measure(edit drifted, row, Int(gloss.units) + drift)
    }
  }

  (before, after) = (report(study), report(drifted))
  expect after.estimates.map(estimate => estimate.contrast)
    == before.estimates.map(estimate => estimate.contrast)

  // Batch 1 alone is fitted just as it was before there were batches, with the same rounding.
  is_exact = study.readings().any(reading => reading.trial.batch != 1)
  for at, was in before.estimates {
    now = after.estimates[at]
    sign = match was.contrast.leader() {
      :average => if batch == before.base { 1.0 } else { 0.0 }
      :shift(shifted) => if batch == before.base {
        -1.0
      } else if batch == shifted {
        1.0
      } else {
        0.0
      }
      else => 0.0
    }

    expect is_zero(now.value - was.value - sign * F64(drift) / 100.0)
    expect is_zero((now.standard_error else -1.0) - (was.standard_error else -1.0))
    if is_exact {
      expect now.standard_error == was.standard_error and (sign != 0.0 or now.value == was.value)
    }
  }
}
