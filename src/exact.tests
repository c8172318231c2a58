// A slow model of what trials can measure, which uses only whole numbers and none of the program's
// own algebra.
import big { Integer }
import ./effects { Effect }
import ./experiment { Experiment, Tile }
import ./trial { BatchTrial }

pub fn sign_of(effect: Effect, trial: BatchTrial) -> Int {
  signs = trial.levels.map(level => if level == :high { 1 } else { -1 })
  match effect {
    :average => 1
    :shift(batch) => if trial.batch == batch { 1 } else { -1 }
    :main(factor) => signs[factor]
    :pair(first, second) => signs[first] * signs[second]
  }
}

// A batch adds one amount to its own tiles, and nothing to the rest.
pub fn entry_of(effect: Effect, trial: BatchTrial) -> Int {
  if effect is :shift(_) { max(sign_of(effect, trial), 0) } else { sign_of(effect, trial) }
}

// Lists the average, a shift for each batch that has a lower one, and then the factors' effects.
pub fn effects_of(factor_count: Size, trials: [BatchTrial]) -> List<Effect> {
  batches = Set.of(trials.map(trial => trial.batch)).keys().sorted()
  shifted = batches.filter(batch => batches.any(other => other < batch))
  [Effect.average] + shifted.map(batch => Effect.shift(batch)) + effects.all(factor_count)[1..]
}

pub fn label_of(effect: Effect) -> Text {
  letters = "ABCDEFG".char_list()
  match effect {
    :average => "average"
    :shift(batch) => "batch {batch}"
    :main(factor) => "{letters[factor]}"
    :pair(first, second) => "{letters[first]}{letters[second]}"
  }
}

// A set of twins, with a minus in the label of each whose column is opposite to the first one's.
pub data Chain { first: Effect, members: List<Effect>, labels: List<Text> }

// Two columns of signs are identical or opposite just when their product is as large as it can be.
pub fn chains(all: [Effect], trials: [BatchTrial]) -> List<Chain> {
  var found = List<Chain>()
  for effect in all {
    products =
      found.map(chain => trials.sum(trial => sign_of(chain.first, trial) * sign_of(effect, trial)))
    if products.find_where(product => product.abs() == trials.size) is some(at) {
      found[at].members.push(effect)
      found[at].labels.push(if products[at] < 0 { "-{label_of(effect)}" } else { label_of(effect) })
    } else {
      found.push(Chain { first: effect, members: [effect], labels: [label_of(effect)] })
    }
  }

  found
}

pub fn in_one_line(listed: [Chain]) -> Text {
  listed.map(chain => chain.labels.join(" = ")).join(", ")
}

// Returns how many of the effects' columns are independent, by Bareiss's elimination.
pub fn rank(all: [Effect], trials: [BatchTrial]) -> Size {
  var rows = trials.map(trial => all.map(effect => Integer.from_int(entry_of(effect, trial))))
  var found = 0, previous = Integer.from_int(1)
  for column in 0..all.size {
    at = rows.find_where(row => not row[column].is_zero()) else continue
    pivot = rows.remove(at)
    for edit row in rows {
      lead = copy row[column]
      for other in column..all.size {
        crossed = row[other].mul(pivot[column]).sub(lead.mul(pivot[other]))
        row[other] = (crossed.div_rem_floor(previous) else panic("a pivot isn't 0")).quotient
      }
    }

    previous = pivot[column]
    found += 1
  }

  found
}

// Returns the effects whose columns aren't combinations of the others.
pub fn clear_effects(all: [Effect], trials: [BatchTrial]) -> List<Effect> {
  whole = rank(all, trials)
  all.filter(effect => rank(all.filter(other => other != effect), trials) < whole)
}

// Returns whether the twins' columns hold something that no other effects' columns add up to.
pub fn stand_apart(twins: [Effect], all: [Effect], trials: [BatchTrial]) -> Bool {
  rank(all.filter(other => not twins.has(other)), trials) < rank(all, trials)
}

// One estimate: the effects in it with their weights, its value, and its standard error.
pub data Fitted { terms: List<(Effect, F64)>, value: F64, standard_error: F64? }

// Fits glosses, in hundredths, by solving the normal equations. Only the last division rounds.
pub fn fit(all: [Effect], trials: [BatchTrial], glosses: [Int]) -> List<Fitted> {
  var columns = all.map(effect => trials.map(trial => entry_of(effect, trial)))
  columns.push(copy glosses)

  // A row has one column's products with all the columns, and then a row of the identity matrix.
  var rows = List.filled_by(columns.size, at => {
    products = columns.map(column => dot(columns[at], column))
    unit = List.filled_by(all.size, other => if other == at { 1 } else { 0 })
    (products + unit).map(entry => Integer.from_int(entry))
  })

  (solved, divisor) = eliminate(edit rows, all.size)

  // The identity has now become the inverse, and the glosses' own product the squared misses.
  (gloss, inverse) = (all.size, all.size + 1)
  spare = trials.size - solved.size
  solved.map(at => {
    var terms = List<(Effect, F64)>()
    for other, effect in all {
      if rows[at][other].is_zero() { continue }
      terms.push((effect, ratio(rows[at][other], divisor) * units(all[at]) / units(effect)))
    }

    variance = ratio(rows[gloss][gloss], divisor) * ratio(rows[at][inverse + at], divisor)
    Fitted {
      terms,
      value: ratio(rows[at][gloss], divisor) * units(all[at]) / 100.0,
      standard_error: if spare > 0 {
        (variance / F64(spare)).sqrt() * units(all[at]) / 100.0
      } else {
        none
      },
    }
  })
}

// The model picks these for itself, and not by the program's `readings`.
fn measured_tiles(study: Experiment) -> List<Tile> {
  study.tiles.filter(tile => tile.gloss is not none and not tile.is_broken)
}

pub fn measured_trials(study: Experiment) -> List<BatchTrial> {
  measured_tiles(study).map(tile => BatchTrial { levels: tile.levels, batch: tile.batch })
}

// Fits the glosses of the study's measured tiles.
pub fn fit_study(study: Experiment) -> List<Fitted> {
  trials = measured_trials(study)
  glosses = measured_tiles(study).filter_map(tile => Int((try tile.gloss).units))
  fit(effects_of(study.factors.size, trials), trials, glosses)
}

// Gives the same answer as `clear_effects`, by one elimination in place of one for each effect.
pub fn fitted_alone(all: [Effect], trials: [BatchTrial]) -> List<Effect> {
  fitted = fit(all, trials, List.filled(trials.size, 0))
  fitted.filter(estimate => estimate.terms.size == 1).map(estimate => estimate.terms[0].0)
}

// Returns the effects that are clear in a table of seven factors.
pub fn clear_of_seven(trials: [BatchTrial]) -> List<Effect> {
  fitted_alone(effects_of(7, trials), trials)
}

// Does Gauss-Jordan elimination on the first `count` columns, skipping each that depends on earlier
// ones. Returns the columns that it solved for, and what every entry is still to be divided by.
fn eliminate(edit rows: List<List<Integer>>, count: Size) -> (List<Size>, Integer) {
  var solved = List<Size>(), divisor = Integer.from_int(1)
  for column in 0..count {
    pivot = copy rows[column]
    if pivot[column].is_zero() { continue }
    for at, edit row in rows {
      if at == column { continue }
      lead = copy row[column]
      for other, edit entry in row {
        crossed = entry.mul(pivot[column]).sub(lead.mul(pivot[other]))
        entry = (crossed.div_rem_floor(divisor) else panic("a pivot isn't 0")).quotient
      }
    }

    divisor = pivot[column]
    solved.push(column)
  }

  (solved, divisor)
}

// From minus to plus is two steps of a column, but the average has only one value, and a shift
// goes from 0 to 1.
fn units(effect: Effect) -> F64 {
  if effect is :average | :shift(_) { 1.0 } else { 2.0 }
}

fn ratio(top: Integer, bottom: Integer) -> F64 {
  top.divide_to_float(bottom) else panic("it fits in a float")
}

fn dot(a: [Int], b: [Int]) -> Int { List.filled_by(a.size, at => a[at] * b[at]).sum() }
