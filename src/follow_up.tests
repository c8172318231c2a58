import ./exact
import ./forbidden { Combination }
import ./samples {
  drawn_study, fired_with_heat_effect, sixteen_trials, study_of, study_with_factors,
  trial_from_bits,
}
import ./trial { Level }
import ./wording

fn labels(all: [Effect]) -> Text { all.map(effect => effect.label()).join(" ") }

// Returns the wanted effects that are said to stay mixed. No group is named that has none of them.
fn left_mixed(proposal: Proposal, wanted: [Effect]) -> List<Effect> {
  expect proposal.still_mixed.all(group => group.effects.any(effect => wanted.has(effect)))
  wanted.filter(effect => proposal.still_mixed.any(group => group.effects.has(effect)))
}

const one_batch: List<Batch> = [1]
const three_batches: List<Batch> = [1, 2, 4]

// Returns a study of four factors. A row's low bits are its levels, its high bits its result, and
// those between its batch.
fn small_study(rows: [u8], drawn_rules: [[Level?; 4]], batches: [Batch]) -> Experiment {
  var study = study_with_factors(4)
  for bits in rows {
    study.add_tile(trial_from_bits(bits, 4), batches[bits / 16 % batches.size])
  }

  for row, bits in rows {
    if bits >= 224 { study.toggle_broken(row) } else if bits >= 128 { study.set_gloss(row, 50) }
  }

  for levels in drawn_rules {
    if levels.any(level => level is not none) { study.add_rule(copy levels[..]) }
  }

  study
}

fn batch_for(study: Experiment) -> Batch {
  study.follow_up_batch() else panic("its batches are low")
}

fn effects_in(study: Experiment) -> List<Effect> {
  exact.effects_of(study.factors.size, study.usable_trials())
}

fn added(proposal: Proposal) -> List<BatchTrial> { in_batch(proposal.trials, proposal.batch) }

// Lists the trials that no rule forbids, without the program's own matching.
fn permitted(study: Experiment) -> List<BatchTrial> {
  count = study.factors.size
  factors = List.filled_by(count, at => at)
  allowed = List.filled_by(1 << count, bits => trial_from_bits(bits, count)).filter(trial => {
    study.rules.all(rule => factors.any(at => rule[at] == trial[at].opposite()))
  })

  in_batch(allowed, batch_for(study))
}

test "fourteen more tiles separate all that the sixteen leave mixed" {
  proposal = separate_all(study_of(sixteen_trials()), 1)
  expect proposal.trials.size == 14 and proposal.cleared.size == 21
  expect exact.rank(effects.all(7), in_batch(sixteen_trials() + proposal.trials, 1)) == 29
}

test "it says what a forbidden combination makes impossible" {
  var study = study_of(sixteen_trials())
  study.add_rule([:high, :low, none, none, none, none, none])
  proposal = separate_all(study, batch_for(study))
  expect proposal.trials.all(trial => trial[0] == :low or trial[1] == :high)
  expect wording.group_list(proposal.still_mixed) == "average, A, B, AB"
}

test "it proposes the fewest allowed trials that tell all that can be told" (
  rows: List<u8>,
  rules: List<[Level?; 4]>,
) {
  set_time_limit(120s)
  study = small_study(rows, rules, batches: each(one_batch, three_batches))
  (all, had, allowed) = (effects_in(study), study.usable_trials(), permitted(study))
  proposal = separate_all(study, batch_for(study))
  expect added(proposal).all(trial => allowed.has(trial))
  expect_fewest(proposal, study)

  clear = exact.clear_effects(exact.effects_of(4, had + allowed), had + allowed)
  expect left_mixed(proposal, all) == all.filter(effect => not clear.has(effect))
}

// Checks that the proposal tells as much about the table's effects as all the allowed trials would,
// with one tile for each new equation, and one more if those begin a batch.
fn expect_fewest(proposal: Proposal, study: Experiment) {
  had = study.usable_trials()
  new_equations = equations(study, permitted(study)) - equations(study, [])
  expect equations(study, added(proposal)) == equations(study, permitted(study))

  begins_batch = not had.is_empty() and had.all(trial => trial.batch != proposal.batch)
  expect proposal.trials.size
    == new_equations + if begins_batch and new_equations > 0 { 1 } else { 0 }
}

// Returns how many independent equations there would be in the effects that the table has now.
fn equations(study: Experiment, extra: [BatchTrial]) -> Int {
  trials = study.usable_trials() + extra
  all = exact.effects_of(study.factors.size, trials)
  exact.rank(all, trials) - (all.size - effects_in(study).size)
}

test "with too many factors to list every trial, it still separates them" {
  var study = study_with_factors(14)
  study.lay_out(16)
  expect separate_all(study, batch_for(study)).still_mixed.is_empty()

  var rule: Combination = List.filled(14, none)
  (rule[2], rule[13]) = (:low, :low)
  study.add_rule(rule)
  proposal = separate_all(study, batch_for(study))
  expect proposal.trials.all(trial => trial[2] == :high or trial[13] == :high)
  expect wording.group_list(proposal.still_mixed) == "average, C, O, CO"
}

test "one chain of twins takes far fewer tiles than all of them" {
  study = study_of(sixteen_trials())
  chain = study.design().groups[each(8..15)].effects
  proposal = separate(study, batch_for(study), chain)
  expect proposal.trials.size <= 5 and proposal.cleared == chain
  expect exact.clear_effects(effects.all(7), in_batch(sixteen_trials() + proposal.trials, 1))
      .filter(effect => chain.has(effect))
    == chain
}

test "once the tiles are fired, a chain takes one more, for the new batch" {
  study = fired_with_heat_effect()
  chain = study.design().groups[each(8..15)].effects
  proposal = separate(study, 2, chain)
  expect proposal.trials.size <= 6 and expect_kept_promises(proposal, study, chain) == chain
}

test "a factor is freed from its twins in eight tiles by three more" {
  var study = study_of([])
  study.lay_out(8)
  proposal = separate(study, batch_for(study), [:main(0)])
  expect proposal.trials.size == 3 and labels(proposal.cleared) == "A"
}

test "chosen effects are cleared if any allowed trials can, and no tile is wasted" (
  rows: List<u8>,
  rules: List<[Level?; 4]>,
  choices: [u8; 2],
) {
  set_time_limit(120s)
  study = small_study(rows, rules, batches: each(one_batch, three_batches))
  (all, had, allowed) = (effects_in(study), study.usable_trials(), permitted(study))
  wanted = all.filter(effect => choices.any(choice => all[choice % all.size] == effect))
  proposal = separate(study, batch_for(study), wanted)
  expect added(proposal).all(trial => allowed.has(trial))

  possible = clear_in(had + allowed).filter(effect => wanted.has(effect))
  expect left_mixed(proposal, wanted) == wanted.filter(effect => not possible.has(effect))
  expect are_clear(possible, had + added(proposal))
  for spared in added(proposal) {
    expect not are_clear(possible, had + added(proposal).filter(trial => trial != spared))
  }
}

fn clear_in(trials: [BatchTrial]) -> List<Effect> {
  exact.clear_effects(exact.effects_of(4, trials), trials)
}

fn are_clear(wanted: [Effect], trials: [BatchTrial]) -> Bool {
  clear = clear_in(trials)
  wanted.all(effect => clear.has(effect))
}

// Checks that the proposal's tiles are allowed, that they clear each wanted effect that any allowed
// tiles could, and that it says just which those are. Returns them.
fn expect_kept_promises(proposal: Proposal, study: Experiment, wanted: [Effect]) -> List<Effect> {
  (had, allowed) = (study.usable_trials(), permitted(study))
  expect added(proposal).all(trial => allowed.has(trial))

  (before, after) = (exact.clear_of_seven(had), exact.clear_of_seven(had + added(proposal)))
  possible = exact.clear_of_seven(had + allowed)
  expect wanted.all(effect => after.has(effect) == possible.has(effect))
  expect proposal.cleared == wanted.filter(effect => after.has(effect) and not before.has(effect))
  expect left_mixed(proposal, wanted) == wanted.filter(effect => not after.has(effect))
  proposal.cleared
}

test "with seven factors, breakages and rules, the fewest tiles tell all that can be told" (
  seed: u32,
) {
  set_time_limit(120s)
  study = drawn_study(seed, share_measured: each(0.1, 0.9))
  proposal = separate_all(study, batch_for(study))
  _ = expect_kept_promises(proposal, study, effects_in(study))
  expect_fewest(proposal, study)
}

test "with seven factors, breakages and rules, a chosen group is cleared with no tile wasted" (
  seed: u32,
  choice: u8,
) {
  set_time_limit(120s)
  study = drawn_study(seed, share_measured: each(0.1, 0.9))
  goals = study.design().unclear_groups()
  wanted = goals[choice % goals.size].effects
  proposal = separate(study, batch_for(study), wanted)
  cleared = expect_kept_promises(proposal, study, wanted)
  for at in 0..proposal.trials.size {
    var fewer = added(proposal)
    _ = fewer.remove(at)
    clear = exact.clear_of_seven(study.usable_trials() + fewer)
    expect cleared.any(effect => not clear.has(effect))
  }
}
