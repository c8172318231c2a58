// Designs that several modules' tests use.
import random
import ./experiment { Experiment, Factor, Gloss, Hundredths }
import ./forbidden { Combination }
import ./trial { Batch, Level, Trial }

// Reads a trial such as "+-+".
pub fn trial_of(marks: Str) -> Trial {
  marks.bytes.map(mark => if mark == '+' { Level.high } else { Level.low })
}

// Reads trials such as "+-+ --+".
pub fn trials_of(rows: Str) -> List<Trial> { rows.words().map(marks => trial_of(marks)) }

// Sets each factor high if its bit is set.
pub fn trial_from_bits(bits: Int, factor_count: Size) -> Trial {
  List.filled_by(factor_count, factor => if ((bits >> factor) & 1) == 1 { :high } else { :low })
}

// The textbook design for seven factors in sixteen trials, with E = ABC, F = BCD and G = ACD.
pub fn sixteen_trials() -> List<Trial> {
  trials_of("------- +---+-+ -+--++- ++---++ --+-+++ +-+--+- -++---+ +++-+--")
    + trials_of("---+-++ +--+++- -+-++-+ ++-+--- --+++-- +-++--+ -+++-+- +++++++")
}

pub fn study_of(trials: [Trial]) -> Experiment {
  var study = Experiment.glaze_study()
  for levels in trials { study.add_tile(levels) }
  study
}

pub fn study_with_factors(count: Size) -> Experiment {
  var study = Experiment.glaze_study()
  while study.factors.size > count { study.remove_factor(count) }
  while study.factors.size < count { study.add_factor(Factor { name: "x", low: "0", high: "1" }) }
  study
}

pub fn measure(edit study: Experiment, row: Size, hundredths: Int) {
  study.set_gloss(row, Gloss.of(Hundredths.units(hundredths)) else panic("it isn't negative"))
}

// Returns the starter with a gloss of 60 on the even tiles, which have high kiln heat, and 50 on
// the odd ones.
pub fn fired_with_heat_effect() -> Experiment {
  var study = Experiment.starter(0)
  for row in 0..16 {
    study.set_gloss(row, if row % 2 == 1 { 60 } else { 50 })
  }

  study
}

// Returns 50, plus 10 for high kiln heat, 4 for a thin coat and 2 for white clay.
pub fn gloss_with_three_effects(levels: Trial) -> Int {
  heat = if levels[0] == :high { 10 } else { 0 }
  coat = if levels[1] == :low { 4 } else { 0 }
  clay = if levels[6] == :high { 2 } else { 0 }
  50 + heat + coat + clay
}

// Returns the starter with that gloss on each tile, so that heat, coat and clay all count.
pub fn fired_with_three_effects() -> Experiment {
  var study = Experiment.starter(0)
  for row, tile in copy study.tiles {
    measure(edit study, row, 100 * gloss_with_three_effects(tile.levels))
  }

  study
}

// Returns a study of seven factors, as it might be partway through. It's the textbook design or
// half of it, with some columns reversed. Up to eight tiles are added, a few are broken, and up to
// three combinations are forbidden, which takes out the tiles that have one and aren't measured.
// It comes once in a single batch, and once in several.
pub fn drawn_study(seed: u32, share_measured: F64 = 0.9) -> Experiment {
  var rng = random.new(seed)
  reversed: List<Size> = List.filled_by(rng.below(4), _ => rng.below(7))
  base = sixteen_trials().map(levels => trial.flipped(levels, reversed))
  var study = study_of(if rng.chance(0.25) { base[..8] } else { base[..] })
  for _ in 0..max(rng.between(-4, 8), 0) {
    is_repeat = rng.chance(0.5)
    study.add_tile(if is_repeat { base[rng.below(8)] } else { trial_from_bits(rng.below(128), 7) })
  }

  for row in 0..study.tiles.size {
    if rng.chance(share_measured) { measure(edit study, row, rng.below(10_000)) }
  }

  for row in rng.sample(List.filled_by(study.tiles.size, at => at), rng.below(4)) {
    study.toggle_broken(row)
  }

  for _ in 0..rng.below(4) {
    var rule: Combination = List.filled(7, none)
    for _ in 0..rng.between(1, 4) {
      rule[rng.below(7)] = if rng.chance(0.5) { :high } else { :low }
    }

    study.add_rule(rule)
  }

  if each(false, true) { draw_batches(edit study, edit rng) }
  study
}

// Moves the last few tiles, scattered ones, or those that agree in a factor or a pair, which makes
// the shift its twin. That's done up to three times, and batch 1 may be left empty.
fn draw_batches(edit study: Experiment, edit rng: random.Rng) {
  for _ in 0..1 + rng.below(3) {
    batch = Batch(2 + rng.below(11))
    (pattern, start, a, b) = (rng.below(4), rng.below(study.tiles.size), rng.below(7), rng.below(7))
    for row, tile in copy study.tiles {
      is_moved = match pattern {
        0 => row >= start
        1 => rng.chance(0.3)
        2 => tile.levels[a] == :low
        else => tile.levels[a] == tile.levels[b]
      }

      if is_moved { study.set_batch(row, batch, is_confirmed: true) }
    }
  }
}
