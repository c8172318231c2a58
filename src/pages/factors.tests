import /src/driver { Driver, panel_lines }
import /src/experiment { Experiment, Tile }
import /src/keys {
  Stray, add_flux, add_follow_up, clear_line, down, escape, forbid_hot_and_thick, left, right, up,
}
import /src/order
import /src/samples {
  fired_with_heat_effect, sixteen_trials, study_of, study_with_factors, trial_from_bits, trials_of,
}

test "a factor's name and levels can be edited" {
  var lab = Driver.new(study_of([]))
  _ = lab.open(:factors)
  _ = lab.press("{down}\r thickness\r{right}{right}\r{clear_line}3 dips\r")
  expect lab.app.experiment.factors[1]
    == Factor { name: "coat thickness", low: "thin", high: "3 dips" }
  expect lab.press("\r{clear_line} \r").contains("can't be blank")
  expect lab.press(escape).contains("3 dips")
}

test "a new factor is low in every tile, so it's reported with the average" {
  var lab = Driver.new(study_of(sixteen_trials()))
  _ = lab.open(:factors)
  expect lab.press("nflux\r").contains("H >flux")
  expect lab.open(:tiles).contains("average = -H")
}

test "deleting a factor takes its column with it, but the last one stays" {
  var lab = Driver.new(study_of(sixteen_trials()))
  _ = lab.open(:factors)
  _ = lab.press("d")
  expect lab.app.experiment.tiles.map(tile => tile.levels)
    == sixteen_trials().map(levels => copy levels[1..])
  expect lab.press("dddddd").contains("at least one factor")
    and lab.app.experiment.factors.size == 1
}

test "a factor that differs among measured tiles stays, or its twin would get sole credit" {
  var lab = Driver.new(study_of(sixteen_trials()))
  _ = lab.press("\r50\r\r60\r")
  _ = lab.open(:factors)
  expect lab.press("d").contains("differ in that factor") and lab.app.experiment.factors.size == 7
  expect not lab.press("{down}dy{up}").contains("coat")
}

test "fired tiles keep their settings and results when a factor comes or goes" {
  var lab = Driver.new(study_of(trials_of("+-+--++ -++-+-+ --+++--")))
  _ = lab.press("\r50\r\r60\rb")
  _ = lab.open(:factors)
  expect not lab.press("{down}{down}dynflux\r").contains("grinding")
  expect lab.press("n\r").contains("can't be blank")

  levels = trials_of("+---++- -+-+-+- --++---")
  expect lab.app.experiment.tiles == [
    Tile { number: 1, levels: levels[0], gloss: 50 },
    Tile { number: 2, levels: levels[1], gloss: 60 },
    Tile { number: 3, levels: levels[2], is_broken: true },
  ]
}

test "moving the heat up a step doesn't bring back a forbidden combination" {
  var study = study_of(sixteen_trials())
  study.add_rule([:high, :high, none, none, none, none, none])
  var lab = Driver.new(study)
  _ = lab.open(:factors)
  for keys in ["{right}{right}\r{clear_line}1300 °C\r", "{left}\r{clear_line}1260 °C\r"] {
    _ = lab.press(keys)
    _ = lab.press(escape)
  }

  expect lab.press(add_follow_up).contains("Added tiles")
  expect order.sheet(lab.app.experiment)
      .filter(line => line.contains("1260 °C") and line.contains("thick"))
    == []
}

test "a forbidden combination holds only its own factors' words, and only while it's there" {
  var study = study_of(sixteen_trials())
  study.add_rule([:high, none, :low, none, none, none, none])
  var lab = Driver.new(study)
  expect lab.press("5\r 2\r").contains("Delete the combination first")
  _ = lab.press(escape)
  expect not lab.press("\r\r").contains("Name of factor")
  expect lab.press("{down}\r 2\r").contains("coat 2")
  expect lab.press("6d5{up}\r 2\r").contains("kiln heat 2")
}

test "rewording a level that tiles were fired at asks first, and only y does it" {
  var lab = Driver.new(fired_with_heat_effect())
  question = lab.press("5{right}{right}\r{clear_line}1300 °C\r")
  expect lab.app.experiment == fired_with_heat_effect()
  for words in ["Old: 1260 °C", "New: 1300 °C", "8 fired tiles", "slip", "new experiment"] {
    expect question.contains(words)
  }

  expect lab.press("\r") == question
  expect not lab.press(each(escape, "n")).contains("1300 °C") and lab.app.question is none
  expect lab.app.experiment == fired_with_heat_effect()
  expect heat_estimate(edit lab) == "+10.00 1220 °C → 1260 °C"

  _ = lab.press("5\r{clear_line}1300 °C\ry")
  expect heat_estimate(edit lab) == "+10.00 1220 °C → 1300 °C"
  _ = lab.press("u")
  expect lab.app.experiment == fired_with_heat_effect()
  _ = lab.press("r")
  expect heat_estimate(edit lab) == "+10.00 1220 °C → 1300 °C"
}

fn heat_estimate(edit lab: Driver) -> Text {
  rows = panel_lines(lab.open(:estimates), 0).map(line => line.cut_text("A kiln heat, "))
  (figures, some(levels)) = rows.first_where(row => row.1 is not none) else return ""
  "{figures.words().first() else ""} {levels.replace("┃", "").trim()}"
}

test "neither a stray key nor the mouse can move the question to another factor" {
  var lab = Driver.new(fired_with_heat_effect())
  _ = lab.press("5\r 2\r")
  lab.expect_ignored(Stray.all)
  _ = lab.press("y")
  expect lab.app.experiment.factors[0].name == "kiln heat 2"
}

test "only the words of a fired tile are asked about, and a refusal comes with no question" {
  var lab = Driver.new(Experiment.starter(0))
  _ = lab.press("\r50\r5{right}{right}\r{clear_line}1300 °C\r")
  expect lab.app.question is none and lab.app.experiment.factors[0].high == "1300 °C"
  for _ in ["low", "name"] {
    expect lab.press("{left}\r 2\r").contains("1 fired tile.")
    _ = lab.press("n\r\r")
    expect lab.app.question is none  // The words are unchanged.
  }

  expect lab.press("\r{clear_line}\r").contains("can't be blank")
  _ = lab.press(escape)
  refusal = lab.press("{forbid_hot_and_thick}5{up}{right}\r 2\r")
  expect refusal.contains("Delete the combination first") and not refusal.contains("fired tile")
  expect lab.app.experiment.factors[0]
    == Factor { name: "kiln heat", low: "1220 °C", high: "1300 °C" }
}

// Returns what each fired tile was made at, in the lab's words.
fn fired_settings(tiles: [Tile], factors: [Factor]) -> List<List<Text>> {
  tiles.filter(tile => tile.gloss is not none or tile.is_broken).map(tile => {
    List.filled_by(factors.size, at => {
      factor = factors[at]
      "{factor.name}: {if tile.levels[at] == :high { factor.high } else { factor.low }}"
    })
  })
}

type Fate = measured | broken | measured_and_broken | unfired

// Returns a study of two factors, where each tile has its levels from these bits, and this fate.
fn study_with_fates(tiles: [(u8, Fate)]) -> Experiment {
  var study = study_with_factors(2)
  for row, (bits, fate) in tiles {
    study.add_tile(trial_from_bits(bits, 2))
    if fate is :measured | :measured_and_broken { study.set_gloss(row, 50) }
    if fate is :broken | :measured_and_broken { study.toggle_broken(row) }
  }

  study
}

test "what a fired tile was made at changes only by a y, after being told how many would change" (
  tiles: [(u8, Fate); 3],
  is_forbidden: Bool,
  stray: Stray,
  is_confirmed: Bool,
) {
  set_time_limit(120s)
  var study = study_with_fates(tiles)
  if is_forbidden { study.add_rule([none, :high]) }
  for at, was in study.factors {
    for field in Field.all {
      for typed in [was.name, was.low, was.high] {
        expect_rewording(study, at, field, typed, stray, is_confirmed)
      }
    }
  }
}

fn expect_rewording(
  study: Experiment,
  at: Size,
  field: Field,
  typed: Str,
  stray: Stray,
  is_confirmed: Bool,
) {
  var wanted = copy study.factors
  shown = match field {
    :name => replace(edit wanted[at].name, typed)
    :low => replace(edit wanted[at].low, typed)
    :high => replace(edit wanted[at].high, typed)
  }

  before = fired_settings(study.tiles, study.factors)
  after = fired_settings(study.tiles, wanted)
  count = List.filled_by(before.size, row => before[row] != after[row]).count(differs => differs)

  var lab = Driver.new(study)
  (lab.app.page, lab.app.factor, lab.app.field) = (:factors, at, field)
  screen = lab.press("\r{clear_line}{typed}\r")
  if typed != shown and study.rules.any(rule => rule[at] is not none) {
    expect screen.contains("Delete the combination first") and not screen.contains("fired tile")
    expect lab.app.experiment == study
    return
  }

  if count > 0 {
    expect lab.app.experiment == study
    lab.expect_ignored([stray])
    expect screen.contains("Old: {shown} ") and screen.contains("New: {typed} ")
    expect screen.contains(" {count} fired tile")
    _ = lab.press(if is_confirmed { "y" } else { "n" })
  }

  is_changed = count == 0 or is_confirmed
  expect lab.app.question is none and lab.app.experiment.tiles == study.tiles
  expect lab.app.experiment.factors == if is_changed { wanted } else { study.factors }
}

test "deleting a factor after firing asks first, and a refusal comes with no question" {
  var lab = Driver.new(fired_with_heat_effect())
  question = lab.press("{add_flux}d")
  expect question.contains("Factor: flux") and question.contains("16 fired tiles")
  expect lab.press(each(escape, "n")).contains("flux") and lab.app.question is none
  expect not lab.press("dy").contains("flux") and lab.app.experiment == fired_with_heat_effect()

  expect lab.press("{up.repeat(6)}d").contains("differ in that factor") and lab.app.question is none
  expect lab.app.experiment == fired_with_heat_effect()
}

test "a fired tile loses a factor only by a y, after being told how many would" (
  tiles: [(u8, Fate); 3],
  is_forbidden: Bool,
  stray: Stray,
) {
  var study = study_with_fates(tiles)
  if is_forbidden { study.add_rule([:high, none]) }
  heats = study.tiles.filter(tile => tile.gloss is not none).map(tile => tile.levels[0])
  fired = tiles.count(tile => tile.1 != :unfired)

  var lab = Driver.new(study)
  screen = lab.press("5d")
  if is_forbidden or (heats.has(:low) and heats.has(:high)) {
    expect lab.app.question is none and lab.app.experiment == study
    return
  }

  if fired > 0 {
    expect screen.contains("Factor: kiln heat") and screen.contains(" {fired} fired tile")
    expect lab.app.experiment == study
    lab.expect_ignored([stray])
    _ = lab.press("y")
  }

  expect lab.app.question is none and lab.app.experiment.factors == study.factors[1..]
}
