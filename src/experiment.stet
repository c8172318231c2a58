// Everything that the technician has entered, and the ways in which she may change it.
//
// A change that's never allowed fails with a `Refusal`. One that she has to confirm takes
// `is_confirmed`, and without that it fails with `Unconfirmed`, if there's no reason to refuse it.
import json { Json }
import ./design { Design, clears_no_twin }
import ./effects
import ./forbidden { Combination }
import ./layout
import ./trial { Batch, BatchTrial, Level, Trial }

// `low` and `high` say what the two levels are in the lab, such as "1220 °C".
pub data Factor { name: Text, low: Text, high: Text }

// `number` is written on the tile, so it stays the same when other tiles come and go.
// A broken tile keeps any gloss that it had, in case it was marked by mistake, but that isn't used.
pub data Tile {
  number: TileNumber,
  levels: Trial,
  gloss: Gloss? = none,
  is_broken: Bool = false,
  batch: Batch = 1,
}

pub type TileNumber = Int where it >= 1

pub type Hundredths = Decimal(2)
pub type Gloss = Hundredths where it >= 0

// A tile that counts toward the estimates.
pub data Reading { trial: BatchTrial, gloss: Gloss }

pub type Experiment {
  pub readonly factors: List<Factor>,
  pub readonly tiles: List<Tile> = [],
  pub readonly rules: List<Combination> = [],
  // This decides the making order.
  pub readonly seed: u32 = 0,
  // The highest number that's been deleted since the table was laid out. It may be on a sheet.
  highest_deleted: TileNumber? = none,
}
  claim @factors.size >= 1
  claim every tile in @tiles { tile.levels.size == @factors.size }
  claim every rule in @rules {
    rule.size == @factors.size and rule.any(level => level is not none)
  }
  claim every at in 1..@tiles.size { @tiles[at - 1].number < @tiles[at].number }
  // Until the table is laid out afresh, a number that has been used stays used, and no new tile
  // gets one.
  claim every method except [lay_out] {
    @highest_number() >= (old self).highest_number() and every tile in @tiles {
      tile.number > (old self).highest_number()
        or any was in old @tiles { was.number == tile.number }
    }
  }
  // Only entering or erasing a tile's own gloss can lose a measurement.
  claim every method except [set_gloss] { keeps_measurements(old @tiles, @tiles) }
  // A forbidden tile is left off the sheet, so a gloss for it may be meant for another. It takes
  // one only when she confirms that, as `set_gloss` claims.
  claim every method except [set_gloss] { measures_no_forbidden(old @tiles, @tiles, old @rules) }
  // A fired tile keeps its number, levels, gloss, broken mark and batch. Each of these five methods
  // says just what it changes.
  claim every method except [set_gloss, toggle_broken, set_batch, add_factor, remove_factor] {
    keeps_fired_tiles(old @tiles, @tiles)
  }
  // Levels go by position, so they'd mean something else if the factors moved.
  claim every method except [add_factor, reword_factor, remove_factor] { @factors == old @factors }
  // A fired tile also keeps the words that say what it was made at, unless she confirms a
  // correction, as `reword_factor` claims.
  claim every method except [add_factor, reword_factor, remove_factor] {
    keeps_fired_words(old @tiles, old @factors, @factors)
  }
  // A combination stays forbidden until she allows it again.
  claim every method except [remove_rule, add_factor, remove_factor] {
    every rule in old @rules { @rules.has(rule) }
  }
  // It also means the same in the lab, since the factors that it names keep their words. The two
  // methods that move the factors claim that each takes its words with it.
  claim every method except [add_factor, remove_factor] {
    every rule in old @rules {
      every at, level in rule { level is none or @factors[at] == (old @factors)[at] }
    }
  }

pub Experiment is Json { is_saved = true }

spec fn keeps_measurements(was: [Tile], now: [Tile]) -> Bool {
  every tile in was {
    tile.gloss is none
      or any kept in now { kept.number == tile.number and kept.gloss == tile.gloss }
  }
}

// Returns whether each tile that has a gloss now either had one already, or was allowed.
spec fn measures_no_forbidden(was: [Tile], now: [Tile], rules: [Combination]) -> Bool {
  every tile in now {
    tile.gloss is none or any had in was {
      had.number == tile.number
        and (had.gloss is not none or forbidden.is_allowed(had.levels, rules))
    }
  }
}

spec fn keeps_fired_tiles(was: [Tile], now: [Tile]) -> Bool {
  every tile in was { (tile.gloss is none and not tile.is_broken) or now.has(tile) }
}

spec fn keeps_fired_words(tiles: [Tile], was: [Factor], now: [Factor]) -> Bool {
  every tile in tiles {
    (tile.gloss is none and not tile.is_broken) or reads_the_same(tile, was, now)
  }
}

spec fn reads_the_same(tile: Tile, was: [Factor], now: [Factor]) -> Bool {
  every at, level in tile.levels {
    now[at].name == was[at].name
      and if level == :low { now[at].low == was[at].low } else { now[at].high == was[at].high }
  }
}

// Returns whether `wide` is `narrow` with one more factor, at this position, and with nothing else
// changed: each other factor has the same level in each tile and rule, and each result is the same.
spec fn has_extra_factor(wide: Experiment, narrow: Experiment, at: Int) -> Bool {
  0 <= at < wide.factors.size
    and narrow.factors == wide.factors.without(at)
    and narrow.seed == wide.seed
    and narrow.tiles.size == wide.tiles.size
    and narrow.rules.size == wide.rules.size
    and (every row, tile in wide.tiles {
      kept = narrow.tiles[row]
      kept.levels == tile.levels.without(at)
        and kept.number == tile.number
        and kept.gloss == tile.gloss
        and kept.is_broken == tile.is_broken
        and kept.batch == tile.batch
    })
    and (every row, rule in wide.rules {
      rule[at] is none and narrow.rules[row] == rule.without(at)
    })
}

// Why a change can't be made, even if she confirms it.
pub table Refusal   | message: Str {
  already_fired     | "That tile has been fired. Erase its result first if it's wrong."
  tile_is_broken    | "That tile is marked as broken, so it can't be measured."
  has_results       | "Some tiles have been fired, so the table can't be replaced."
  blank_label       | "A factor's name and levels can't be blank."
  last_factor       | "An experiment needs at least one factor."
  factor_was_varied | "Measured tiles differ in that factor, so its effect can't be left out."
  factor_in_rule    | "A forbidden combination names that factor. Delete the combination first."
  empty_rule        | "Choose a level for at least one factor."
  out_of_numbers    | "There's no tile number left after the last one."
}

pub data Unconfirmed {}

pub fn Tile.is_fired(self) -> Bool { @gloss is not none or @is_broken }

pub fn Tile.is_measured(self) -> Bool { @gloss is not none and not @is_broken }

fn Tile.trial(self) -> BatchTrial { BatchTrial { levels: @levels, batch: @batch } }

pub fn Factor.describe(self, level: Level) -> Str {
  if level == :high { @high } else { @low }
}

fn Factor.has_blank(self) -> Bool { @name.is_blank() or @low.is_blank() or @high.is_blank() }

// Returns the seven factors of a glaze study, with no tiles.
pub fn Experiment.glaze_study() -> Experiment {
  Experiment {
    factors: [
      Factor { name: "kiln heat", low: "1220 °C", high: "1260 °C" },
      Factor { name: "coat", low: "thin", high: "thick" },
      Factor { name: "grinding", low: "1 h", high: "4 h" },
      Factor { name: "soak", low: "10 min", high: "40 min" },
      Factor { name: "cooling", low: "slow", high: "fast" },
      Factor { name: "silica", low: "25%", high: "35%" },
      Factor { name: "clay", low: "buff", high: "white" },
    ],
  }
}

// Returns that study in sixteen tiles, as a start for the technician to change.
pub fn Experiment.starter(seed: u32) -> Experiment {
  var study = Experiment.glaze_study()
  study.reshuffle(seed)
  study.lay_out(16) catch _ { panic("no tile has been fired") }
  study
}

// Replaces the table with a standard design, numbered from 1. `tile_count` is one of
// `layout.sizes`.
pub fn Experiment.lay_out(edit self, tile_count: Size) {
  if @tiles.any(tile => tile.is_fired()) { fail Refusal.has_results }
  trials = layout.trials(@factors.size, tile_count)
  @tiles = List.filled_by(trials.size, at => Tile { number: at + 1, levels: trials[at] })
  @highest_deleted = none
}

// The tiles that are already in the table have the new factor low.
pub fn Experiment.add_factor(edit self, take factor: Factor) {
  spec last = (old @factors).size
  claim if fails {
    self == old self
  } else {
    has_extra_factor(self, old self, last)
      and @factors[last] == factor
      and every tile in @tiles { tile.levels[last] == :low }
  }

  if factor.has_blank() { fail Refusal.blank_label }
  @factors.push(factor)
  for edit tile in @tiles { tile.levels.push(:low) }
  for edit rule in @rules { rule.push(none) }
}

// Returns how many fired tiles would read differently if the factor at this position had these
// words.
pub fn Experiment.count_reworded(self, at: Size, factor: Factor) -> Size {
  require at < @factors.size

  was = @factors[at]
  @tiles.count(tile => {
    level = tile.levels[at]
    tile.is_fired() and (factor.name != was.name or factor.describe(level) != was.describe(level))
  })
}

// Words that describe a fired tile change only if she confirms that they were a slip.
pub fn Experiment.reword_factor(
  edit self,
  at: Size,
  take factor: Factor,
  is_confirmed: Bool = false,
) {
  require at < @factors.size
  claim @factors == if fails { old @factors } else { (old @factors).with_item_at(at, factor) }
  claim is_confirmed or keeps_fired_words(old @tiles, old @factors, @factors)

  if factor.has_blank() { fail Refusal.blank_label }

  // A corrected slip looks just like a new setting, which would change what's forbidden.
  if factor != @factors[at] and @is_in_rule(at) { fail Refusal.factor_in_rule }
  if @count_reworded(at, factor) > 0 and not is_confirmed { fail Unconfirmed {} }
  @factors[at] = factor
}

fn Experiment.is_in_rule(self, factor: Size) -> Bool {
  @rules.any(rule => rule[factor] is not none)
}

fn Experiment.differs_among_measured(self, factor: Size) -> Bool {
  measured = @tiles.filter(tile => tile.gloss is not none)
  measured.any(tile => tile.levels[factor] != measured[0].levels[factor])
}

pub fn Experiment.count_fired(self) -> Size { @tiles.count(tile => tile.is_fired()) }

// Fired tiles lose the record of a setting only if she confirms that.
pub fn Experiment.remove_factor(edit self, at: Size, is_confirmed: Bool = false) {
  require at < @factors.size
  claim if fails { self == old self } else { has_extra_factor(old self, self, at) }
  claim is_confirmed or keeps_fired_tiles(old @tiles, @tiles)

  // No two glosses that came from different settings are made to look like repeats.
  claim if succeeds {
    every one in old @tiles {
      every other in old @tiles {
        one.gloss is none or other.gloss is none or one.levels[at] == other.levels[at]
      }
    }
  }

  if @factors.size == 1 { fail Refusal.last_factor }
  if @is_in_rule(at) { fail Refusal.factor_in_rule }

  // Without this, whatever the factor did would be credited to the effects that it's mixed with.
  if @differs_among_measured(at) { fail Refusal.factor_was_varied }
  if @count_fired() > 0 and not is_confirmed { fail Unconfirmed {} }
  _ = @factors.remove(at)
  for edit tile in @tiles { _ = tile.levels.remove(at) }
  for edit rule in @rules { _ = rule.remove(at) }
}

// Returns the highest number that the table has had since it was laid out, or 0 if it has had none.
fn Experiment.highest_number(self) -> Int {
  claim every tile in @tiles { tile.number <= result }

  max(@tiles.last()?.number else 0, @highest_deleted else 0)
}

pub fn Experiment.add_tile(edit self, take levels: Trial, batch: Batch = 1) {
  require levels.size == @factors.size
  claim if fails {
    @tiles == old @tiles
  } else {
    @tiles.last() is some(added)
      and added.levels == levels
      and added.batch == batch
      and not added.is_fired()
      and @tiles == old @tiles + [added]
  }

  number = @highest_number().checked_add(1) else fail Refusal.out_of_numbers
  @tiles.push(Tile { number, levels, batch })
}

// Returns whether `now` is `was`, followed by an unfired tile in this batch for each of the trials.
pub spec fn adds_tiles(was: [Tile], now: [Tile], trials: [Trial], batch: Int) -> Bool {
  now.size == was.size + trials.size and now[..was.size] == was and every at, levels in trials {
    added = now[was.size + at]
    added.levels == levels and added.batch == batch and not added.is_fired()
  }
}

pub fn Experiment.add_tiles(edit self, trials: [Trial], batch: Batch) {
  claim if succeeds {
    adds_tiles(old @tiles, @tiles, trials, batch) and @rules == old @rules
  }

  for levels in trials { @add_tile(levels, batch) }
}

pub fn Experiment.remove_tile(edit self, row: Size) {
  require row < @tiles.size

  if @tiles[row].is_fired() { fail Refusal.already_fired }
  deleted = @tiles.remove(row).number
  @highest_deleted = max(@highest_deleted else deleted, deleted)
}

// Switches one factor of one tile between low and high.
pub fn Experiment.flip(edit self, row: Size, factor: Size) {
  require row < @tiles.size and factor < @factors.size

  // A result stays with the settings that its tile was made at.
  claim if (old @tiles)[row].is_fired() { @tiles == old @tiles }

  if @tiles[row].is_fired() { fail Refusal.already_fired }
  @tiles[row].levels[factor] = @tiles[row].levels[factor].opposite()
}

// A fired tile moves to another batch only if she confirms that.
pub fn Experiment.set_batch(edit self, row: Size, batch: Batch, is_confirmed: Bool = false) {
  require row < @tiles.size
  spec was = (old @tiles)[row]
  claim fails == (was.is_fired() and batch != was.batch and not is_confirmed)
  claim @tiles
    == if fails { old @tiles } else { (old @tiles).with_item_at(row, Tile { ..was, batch }) }
  claim is_confirmed or keeps_fired_tiles(old @tiles, @tiles)

  tile = @tiles[row]
  if tile.is_fired() and batch != tile.batch and not is_confirmed { fail Unconfirmed {} }
  @tiles[row].batch = batch
}

// Returns whether any tile is outside batch 1.
pub fn Experiment.has_batches(self) -> Bool { @tiles.any(tile => tile.batch != 1) }

pub fn Experiment.highest_batch(self) -> Batch { @tiles.map(tile => tile.batch).max() else 1 }

pub fn Experiment.is_batch_fired(self, batch: Batch) -> Bool {
  @tiles.any(tile => tile.batch == batch and tile.is_fired())
}

// Returns the batch for suggested tiles, or none if it would come after the last number.
pub fn Experiment.follow_up_batch(self) -> Batch? {
  claim if result is some(batch) { is_fresh(batch, @tiles) }

  highest = @highest_batch()
  if @is_batch_fired(highest) { Batch.of(try highest.checked_add(1)) } else { highest }
}

// Returns whether no tile is in a later batch, and none in this one has been in the kiln.
pub spec fn is_fresh(batch: Int, tiles: [Tile]) -> Bool {
  every tile in tiles {
    tile.batch < batch or (tile.batch == batch and tile.gloss is none and not tile.is_broken)
  }
}

// Enters a tile's gloss, or with none erases it. A flagged tile takes one only if she confirms that
// she made it.
pub fn Experiment.set_gloss(edit self, row: Size, gloss: Gloss?, is_confirmed: Bool = false) {
  require row < @tiles.size
  spec was = (old @tiles)[row]
  claim fails
    == (gloss is not none and (was.is_broken or ((old self).is_flagged(was) and not is_confirmed)))
  claim @tiles
    == if fails { old @tiles } else { (old @tiles).with_item_at(row, Tile { ..was, gloss }) }
  claim is_confirmed or measures_no_forbidden(old @tiles, @tiles, old @rules)

  if gloss is not none {
    if @tiles[row].is_broken { fail Refusal.tile_is_broken }
    if @is_flagged(@tiles[row]) and not is_confirmed { fail Unconfirmed {} }
  }

  @tiles[row].gloss = gloss
}

pub fn Experiment.toggle_broken(edit self, row: Size) {
  require row < @tiles.size
  spec was = (old @tiles)[row]
  claim @tiles == (old @tiles).with_item_at(row, Tile { ..was, is_broken: not was.is_broken })

  @tiles[row].is_broken = not @tiles[row].is_broken
}

pub fn Experiment.add_rule(edit self, take rule: Combination) {
  require rule.size == @factors.size
  claim if succeeds { @rules.has(rule) }

  if rule.all(level => level is none) { fail Refusal.empty_rule }
  @rules.push_unique(rule)
}

pub fn Experiment.remove_rule(edit self, at: Size) {
  require at < @rules.size
  claim @rules == (old @rules).without(at)

  _ = @rules.remove(at)
}

pub fn Experiment.reshuffle(edit self, seed: u32) { @seed = seed }

// Returns whether the tile is still to be made, which one that's forbidden isn't.
pub fn Experiment.is_to_make(self, tile: Tile) -> Bool {
  claim result
    == (tile.gloss is none and not tile.is_broken and forbidden.is_allowed(tile.levels, @rules))

  not tile.is_fired() and forbidden.allows(@rules, tile.levels)
}

// Returns whether the tile is flagged as forbidden, which one that's been fired isn't.
pub fn Experiment.is_flagged(self, tile: Tile) -> Bool {
  claim result
    == (tile.gloss is none and not tile.is_broken and not forbidden.is_allowed(tile.levels, @rules))

  not tile.is_fired() and not @is_to_make(tile)
}

pub spec fn usable_among(tiles: [Tile], rules: [Combination]) -> [Tile] {
  tiles.filter(tile => {
    not tile.is_broken and (tile.gloss is not none or forbidden.is_allowed(tile.levels, rules))
  })
}

pub spec fn measured_among(tiles: [Tile]) -> [Tile] {
  tiles.filter(tile => tile.gloss is not none and not tile.is_broken)
}

spec fn is_trial_of(trial: BatchTrial, tile: Tile) -> Bool {
  trial.levels == tile.levels and trial.batch == tile.batch
}

// Returns the trials that have given a measurement, or still can.
pub fn Experiment.usable_trials(self) -> List<BatchTrial> {
  // Each of those tiles gives its own trial, once.
  spec usable = usable_among(@tiles, @rules)
  claim result.size == usable.size
  claim every at, tile in usable { is_trial_of(result[at], tile) }

  @tiles.filter(tile => tile.is_measured() or @is_to_make(tile)).map(tile => tile.trial())
}

pub fn Experiment.design(self) -> Design {
  spec all = effects.of_trials(@factors.size, @usable_trials())
  claim effects.are_groups_of(result.groups, all, @usable_trials())
  claim clears_no_twin(result, all, @usable_trials())

  trials = @usable_trials()
  Design.new(effects.of_trials(@factors.size, trials), trials)
}

pub fn Experiment.readings(self) -> List<Reading> {
  // Each measured tile gives its own levels and batch with its own gloss, once.
  spec measured = measured_among(@tiles)
  claim result.size == measured.size
  claim every at, tile in measured {
    is_trial_of(result[at].trial, tile) and tile.gloss == result[at].gloss
  }

  @tiles.filter_map(tile => if tile.is_broken {
    none
  } else {
    Reading { trial: tile.trial(), gloss: try tile.gloss }
  })
}

pub proof fn broken_tiles_add_nothing(tiles: [Tile], rules: [Combination]) {
  spec unbroken = tiles.filter(tile => not tile.is_broken)
  claim usable_among(unbroken, rules) == usable_among(tiles, rules)
  claim measured_among(unbroken) == measured_among(tiles)
}
