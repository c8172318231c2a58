// What the measurements say that each factor did.
import ./design { Contrast, Design, keeps_twins_together, shares_credit }
import ./effects
import ./experiment { Experiment, Reading }
import ./trial { Batch }

// `value` is in gloss units, and belongs to the whole contrast and not to any one effect in it.
pub data Estimate { contrast: Contrast, value: F64, standard_error: F64? }

// `spare_tiles` is how many more tiles were measured than there are estimates. Only those show how
// much tiles scatter, so with none there are no standard errors. `base` is the batch that the
// average belongs to.
pub data Report { estimates: List<Estimate>, measured_tiles: Size, spare_tiles: Int, base: Batch? }

// Fits the measured tiles by least squares. They get a design of their own, because a tile that
// hasn't been measured yet separates nothing.
pub fn report(study: Experiment) -> Report {
  spec trials = study.readings().map(reading => reading.trial)
  claim every estimate in result.estimates {
    keeps_twins_together(
      estimate.contrast.terms,
      effects.of_trials(study.factors.size, trials),
      trials,
    )
  }

  claim every estimate in result.estimates { shares_credit(estimate.contrast.terms, trials) }

  report_on(study.readings(), study.factors.size)
}

// This isn't given the experiment, so it can't see a tile that's broken or not yet measured.
fn report_on(readings: [Reading], factor_count: Size) -> Report {
  trials = readings.map(reading => reading.trial)
  measured = Design.new(effects.of_trials(factor_count, trials), trials)
  fit = measured.fit(readings.map(reading => F64(reading.gloss.units) / 100.0))

  spare_tiles = readings.size - measured.contrasts.size
  scatter = if spare_tiles > 0 { fit.misfit / F64(spare_tiles).sqrt() } else { none }
  estimates = List.filled_by(measured.contrasts.size, at => Estimate {
    contrast: measured.contrasts[at],
    value: fit.values[at],
    standard_error: scatter.map(deviation => deviation * measured.noise(at)),
  })

  Report { estimates, measured_tiles: readings.size, spare_tiles, base: effects.base_batch(trials) }
}

// Breaking a tile leaves the check and the estimates as they'd be if it had never been there.
pub proof fn broken_tiles_are_missing(study: Experiment, without: Experiment) {
  require without.factors.size == study.factors.size and without.rules == study.rules
  require without.tiles == study.tiles.filter(tile => not tile.is_broken)

  claim if study.design() returns design {
    if without.design() returns same { identical(design, same) }
  }

  claim if report(study) returns found {
    if report(without) returns same { identical(found, same) }
  }

  experiment.broken_tiles_add_nothing(study.tiles, study.rules)
  prove study.readings() == without.readings()
}
