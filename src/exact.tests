// A slow model of what trials can measure, which uses only whole numbers and none of the program's
// own algebra.
import big { Integer }
import ./effects { Effect }
import ./trial { Trial }

pub fn sign_of(effect: Effect, trial: Trial) -> Int {
  signs = trial.map(level => if level == :high { 1 } else { -1 })
  match effect {
    :average => 1
    :main(factor) => signs[factor]
    :pair(first, second) => signs[first] * signs[second]
  }
}

// Returns how many of the effects' columns are independent, by Bareiss's elimination.
pub fn rank(all: [Effect], trials: [Trial]) -> Size {
  var rows = trials.map(trial => all.map(effect => Integer.from_int(sign_of(effect, trial))))
  var found = 0, previous = Integer.from_int(1)
  for column in 0..all.size {
    at = rows.find_where(row => not row[column].is_zero()) else continue
    pivot = rows.remove(at)
    for edit row in rows {
      lead = copy row[column]
      for other in column..all.size {
        crossed = row[other].mul(pivot[column]).sub(lead.mul(pivot[other]))
        row[other] = (crossed.div_rem_floor(previous) else panic("a pivot isn't 0")).quotient
      }
    }

    previous = pivot[column]
    found += 1
  }

  found
}

// Returns the effects whose columns aren't combinations of the others.
pub fn clear_effects(all: [Effect], trials: [Trial]) -> List<Effect> {
  whole = rank(all, trials)
  all.filter(effect => rank(all.filter(other => other != effect), trials) < whole)
}
