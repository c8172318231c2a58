// Designs that several modules' tests use.
import ./experiment { Experiment, Factor }
import ./trial { Level, Trial }

// Reads a trial such as "+-+".
pub fn trial_of(marks: Str) -> Trial {
  marks.bytes.map(mark => if mark == '+' { Level.high } else { Level.low })
}

// Reads trials such as "+-+ --+".
pub fn trials_of(rows: Str) -> List<Trial> { rows.words().map(marks => trial_of(marks)) }

// Sets each factor high if its bit is set.
pub fn trial_from_bits(bits: Int, factor_count: Size) -> Trial {
  List.filled_by(factor_count, factor => if ((bits >> factor) & 1) == 1 { :high } else { :low })
}

// The textbook design for seven factors in sixteen trials, with E = ABC, F = BCD and G = ACD.
pub fn sixteen_trials() -> List<Trial> {
  trials_of("------- +---+-+ -+--++- ++---++ --+-+++ +-+--+- -++---+ +++-+--")
    + trials_of("---+-++ +--+++- -+-++-+ ++-+--- --+++-- +-++--+ -+++-+- +++++++")
}

pub fn study_of(trials: [Trial]) -> Experiment {
  var study = Experiment.glaze_study()
  for levels in trials { study.add_tile(levels) }
  study
}

pub fn study_with_factors(count: Size) -> Experiment {
  var study = Experiment.glaze_study()
  while study.factors.size > count { study.remove_factor(count) }
  while study.factors.size < count { study.add_factor(Factor { name: "x", low: "0", high: "1" }) }
  study
}
