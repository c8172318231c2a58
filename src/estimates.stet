// What the measurements say that each factor did.
import ./design { Contrast, Design, keeps_twins_together, shares_credit }
import ./effects { Effect }
import ./experiment { Experiment, Reading }
import ./trial { Batch }

// `value` is in gloss units, and belongs to the whole contrast and not to any one effect in it.
pub data Estimate { contrast: Contrast, value: F64, standard_error: F64? }

// `spare_tiles` is how many more tiles were measured than there are estimates. Only those show how
// much tiles scatter, so with none there are no standard errors. `base` is the batch that the
// average belongs to.
pub data Report { estimates: List<Estimate>, measured_tiles: Size, spare_tiles: Int, base: Batch? }

// Fits the measured tiles by least squares. They get a design of their own, because a tile that
// hasn't been measured yet separates nothing.
pub fn report(study: Experiment) -> Report {
  spec trials = study.readings().map(reading => reading.trial)
  claim every estimate in result.estimates {
    keeps_twins_together(
      estimate.contrast.terms,
      effects.of_trials(study.factors.size, trials),
      trials,
    )
  }

  claim every estimate in result.estimates { shares_credit(estimate.contrast.terms, trials) }

  report_on(study.readings(), study.factors.size)
}

// This isn't given the experiment, so it can't see a tile that's broken or not yet measured.
fn report_on(readings: [Reading], factor_count: Size) -> Report {
  trials = readings.map(reading => reading.trial)
  base = effects.base_batch(trials)
  measured = Design.new(effects.of_trials(factor_count, trials), trials)
  fit = measured.fit(without_drift(readings).map(hundredths => as_gloss(hundredths)))

  spare_tiles = readings.size - measured.contrasts.size
  scatter = if spare_tiles > 0 { fit.misfit / F64(spare_tiles).sqrt() } else { none }
  estimates = List.filled_by(measured.contrasts.size, at => Estimate {
    contrast: measured.contrasts[at],
    value: fit.values[at] + as_gloss(origin_of(measured.contrasts[at].leader(), base, readings)),
    standard_error: scatter.map(deviation => deviation * measured.noise(at)),
  })

  Report { estimates, measured_tiles: readings.size, spare_tiles, base }
}

fn as_gloss(hundredths: Int) -> F64 { F64(hundredths) / 100.0 }

// Returns each gloss less its batch's origin, in hundredths.
fn without_drift(readings: [Reading]) -> List<Int> {
  readings.map(reading => reading.gloss.units - origin(reading.trial.batch, readings))
}

// Returns the gloss that a batch's are measured from for the fit, in hundredths. That's its first,
// so that a drift is gone before any rounding, and can't tip a last digit or the order of a tie.
// Batch 1 alone is measured from 0, which keeps the digits that it had before there were batches.
fn origin(batch: Batch?, readings: [Reading]) -> Int {
  if readings.all(reading => reading.trial.batch == 1) { return 0 }
  first = readings.first_where(reading => reading.trial.batch == batch)
    else panic("the batch has a reading")
  first.gloss.units
}

// Returns what those origins take out of the estimate that this effect leads.
fn origin_of(leader: Effect, base: Batch?, readings: [Reading]) -> Int {
  match leader {
    :average => origin(base, readings)
    :shift(batch) => origin(batch, readings) - origin(base, readings)
    :main(_) | :pair(_, _) => 0
  }
}

// Breaking a tile leaves the check and the estimates as they'd be if it had never been there.
pub proof fn broken_tiles_are_missing(study: Experiment, without: Experiment) {
  require without.factors.size == study.factors.size and without.rules == study.rules
  require without.tiles == study.tiles.filter(tile => not tile.is_broken)

  claim if study.design() returns design {
    if without.design() returns same { identical(design, same) }
  }

  claim if report(study) returns found {
    if report(without) returns same { identical(found, same) }
  }

  experiment.broken_tiles_add_nothing(study.tiles, study.rules)
  prove study.readings() == without.readings()
}

// Adding the same amount to every gloss in one batch changes no standard error, and no estimate but
// the average's and the shifts', not even by rounding.
pub proof fn a_drift_changes_no_effect(
  study: Experiment,
  drifted: Experiment,
  batch: Batch,
  drift: Int,
) {
  spec (was, now) = (study.readings(), drifted.readings())

  require drifted.factors.size == study.factors.size and now.size == was.size
  require every at, reading in was {
    now[at].trial == reading.trial
      and now[at].gloss.units
        == reading.gloss.units + if reading.trial.batch == batch { drift } else { 0 }
  }

  require any reading in was { reading.trial.batch != 1 }

  claim if report(study) returns before {
    if report(drifted) returns after { differ_only_in_shifts(before, after) }
  }

  prove was.map(reading => reading.trial) == now.map(reading => reading.trial)
  prove without_drift(was) == without_drift(now)
}

spec fn differ_only_in_shifts(before: Report, after: Report) -> Bool {
  after.estimates.size == before.estimates.size and every at, was in before.estimates {
    now = after.estimates[at]
    identical(now.contrast, was.contrast)
      and identical(now.standard_error, was.standard_error)
      and (was.contrast.terms[0].effect is :average | :shift(_) or identical(now.value, was.value))
  }
}
