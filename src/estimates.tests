import random
import ./exact
import ./experiment { Gloss, Hundredths }
import ./samples { sixteen_trials, study_of, trial_from_bits, trials_of }
import ./span { is_zero }

fn measure(edit study: Experiment, row: Size, hundredths: Int) {
  study.set_gloss(row, Gloss.of(Hundredths.units(hundredths)) else panic("it isn't negative"))
}

test "a repeated design gives the effects and errors that are worked out by hand" {
  var study = study_of(trials_of("------- ------- +------ +------"))
  for row, gloss in [1000, 1200, 2000, 2600] { measure(edit study, row, gloss) }

  // The means are 11 and 23. The squared misses add up to 20, for a variance of 10.
  found = report(study)
  expect found.spare_tiles == 2 and found.estimates.size == 2
  expect is_zero(found.estimates[0].value - 17.0) and is_zero(found.estimates[1].value - 12.0)
  expect found.estimates[1].standard_error is some(error) and is_zero(error - 10.0.sqrt())
}

fn size_in(truth: Map<effects.Effect, Int>, effect: effects.Effect) -> Int {
  truth.get(effect) else panic("every effect has a size")
}

test "an estimate is the true size of just the effects that it names" (rows: List<u8>, seed: u32) {
  var rng = random.new(seed)
  all = effects.all(7)
  truth = Map.of(
    all,
    effect => (effect, if effect == :average { 5000 } else { 2 * rng.between(-99, 99) }),
  )

  var study = study_of(rows.map(bits => trial_from_bits(bits, 7)))
  for row in 0..rows.size {
    levels = copy study.tiles[row].levels
    shift = all[1..].sum(effect => exact.sign_of(effect, levels) * size_in(truth, effect) / 2)
    measure(edit study, row, 5000 + shift)
  }

  for estimate in report(study).estimates {
    var named = 0.0
    for term in estimate.contrast.terms {
      named += term.weight * F64(size_in(truth, term.effect)) / 100.0
    }

    expect is_zero(estimate.value - named)
  }
}

test "a broken tile gives the same answers as one that was never there" (
  glosses: [u16; 16],
  broken: u16,
) {
  var with_broken = study_of(sixteen_trials()), without = study_of([])
  for row, levels in sixteen_trials() {
    measure(edit with_broken, row, glosses[row])
    if ((broken >> row) & 1) == 1 {
      with_broken.toggle_broken(row)
    } else {
      without.add_tile(levels)
      measure(edit without, without.tiles.size - 1, glosses[row])
    }
  }

  expect report(with_broken) == report(without)
  expect with_broken.design() == without.design()
}

test "a tile that hasn't been measured separates nothing" {
  var study = study_of(sixteen_trials())
  for row in 0..16 { measure(edit study, row, 100 * row * row) }
  before = report(study)
  study.add_tile(trial_from_bits(1, 7))
  expect report(study) == before
}
