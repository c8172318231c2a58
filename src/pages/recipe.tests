import /src/driver { Driver, panel_lines }
import /src/exact
import /src/experiment { Experiment, Tile }
import /src/forbidden
import /src/keys { add_recipe, down, escape, forbid_cool, forbid_hot }
import /src/order
import /src/samples {
  drawn_study, fired_with_three_effects, gloss_with_three_effects, study_with_factors,
  trial_from_bits, trial_of,
}
import /src/trial { Trial }

const all_low: List<Text> = [
  "kiln heat: 1220 °C",
  "coat: thin",
  "grinding: 1 h",
  "soak: 10 min",
  "cooling: slow",
  "silica: 25%",
  "clay: buff",
]

const all_high: List<Text> = [
  "kiln heat: 1260 °C",
  "coat: thick",
  "grinding: 4 h",
  "soak: 40 min",
  "cooling: fast",
  "silica: 35%",
  "clay: white",
]

// Returns the lines of a recipe such as "+-?????", where a question mark is low and undecided.
fn lines_of(marks: Str) -> List<Text> {
  List.filled_by(7, at => match marks[at] {
    '+' => all_high[at]
    '-' => all_low[at]
    else => "{all_low[at]} (undecided)"
  })
}

// Presses g on Estimates, and returns the factors' lines.
fn Driver.recipe(edit self) -> List<Text> {
  lines = panel_lines(@press("2g"), 0).map(line => copy line.trim())
  expect lines[0].ends_with("Pairs are left out.")
  lines[1..]
}

fn is_recipe(screen: Str) -> Bool { screen.contains("The best tile to make next") }

test "g shows the recipe in her own words, and looking changes nothing" {
  var lab = Driver.new(fired_with_three_effects())
  estimates = lab.open(:estimates)
  expect estimates.lines().last()?.contains("g glossiest recipe") == true
  expect lab.recipe() == lines_of("+-????+")

  expect lab.press(escape) == estimates
  expect lab.press("u").contains("There's nothing to undo.")
  expect lab.app.experiment == fired_with_three_effects() and not lab.app.has_made_changes()
}

test "looking at the recipe loses neither a redo nor a suggestion" {
  var lab = Driver.new(fired_with_three_effects())
  suggestion = lab.press("bu3\r")
  expect is_recipe(lab.press("2g")) and not is_recipe(lab.press(escape))
  expect lab.open(:follow_up) == suggestion
  _ = lab.press("r")
  expect lab.app.experiment.tiles[0].is_broken
}

test "a adds the recipe as one tile each time, and one u takes it back" {
  var lab = Driver.new(fired_with_three_effects())
  keys = copy lab.press("2g").lines().last() else ""
  expect keys.contains("a add to the table") and keys.contains("close") and keys.contains("u undo")

  screen = lab.press("a")
  first = Tile { number: 17, levels: trial_of("+-----+"), batch: 2 }
  expect screen.contains("[1 Tiles]") and screen.contains("Added tile 17.") and lab.app.tile == 16
  expect lab.app.experiment.tiles == fired_with_three_effects().tiles + [first]
  expect order.shuffled(lab.app.experiment) == [first]

  _ = lab.press(add_recipe)
  expect lab.app.experiment.tiles[16..] == [first, Tile { ..first, number: 18 }]
  expect lab.app.tile == 17
  _ = lab.press("u")
  expect lab.app.experiment.tiles == fired_with_three_effects().tiles + [first]
}

test "with no batch number left, a says so and adds nothing" {
  var study = fired_with_three_effects()
  for row in 0..16 { study.set_batch(row, Int.max_value(), is_confirmed: true) }

  var lab = Driver.new(study)
  screen = lab.press(add_recipe)
  expect screen.contains("There's no batch number left") and is_recipe(screen)
  expect lab.app.experiment == study
}

test "factors that broken tiles leave mixed are undecided, until the marks are removed" {
  var lab = Driver.new(fired_with_three_effects())
  for tile in [7, 13] { _ = lab.press_on(tile, "b") }
  expect lab.recipe() == lines_of("+??????")

  for tile in [7, 13] { _ = lab.press_on(tile, "b") }
  expect lab.recipe() == lines_of("+-????+")
}

test "follow-up tiles that are asked for between the breaks and the glosses get their own batch" {
  var lab = Driver.new(Experiment.starter(0), (80, 60))
  for tile in [7, 13] { _ = lab.press_on(tile, "b") }
  expect lab.press("3\r").contains("In batch 2, 16 more tiles")

  _ = lab.press("a")
  for tile in copy lab.app.experiment.tiles {
    drift = if tile.number > 16 { 10 } else { 0 }
    if not tile.is_broken {
      _ = lab.press_on(tile.number, "\r{gloss_with_three_effects(tile.levels) + drift}\r")
    }
  }

  lines = lab.estimates()[2..].map(line => line.replace("█", "").words().list().join(" "))
  expect lines[..5] == [
    "58.00 average gloss",
    "+10.00 batch 2 compared with the base",
    "+10.00 A kiln heat, 1220 °C → 1260 °C",
    "-4.00 B coat, thin → thick",
    "+2.00 G clay, buff → white",
  ]
  expect lines[5..].size == 25
  expect lines[5..].all(line => line.starts_with("0.00 ") and not line.contains("together"))
  expect lab.recipe() == lines_of("+-????+")
}

test "a break closes its batch to the recipe, and n says when its copy joins a fired batch" {
  var lab = Driver.new(fired_with_three_effects())
  _ = lab.press("{add_recipe}b{add_recipe}")
  expect not lab.press("n").contains("already fired")
  expect lab.press_on(13, "bn")
    .contains("Batch 1 is already fired. If tile 20 will be fired later, use m to move it.")
  expect lab.app.experiment.tiles[16..].map(tile => (tile.number, tile.batch))
    == [(17, 2), (18, 3), (19, 3), (20, 1)]
}

test "a factor that's a shift's twin is undecided" {
  var study = fired_with_three_effects()
  for row in 1..16 by 2 { study.set_batch(row, 2, is_confirmed: true) }

  var lab = Driver.new(study)
  expect lab.recipe() == lines_of("?-????+")
  _ = lab.press("a")
  expect lab.app.experiment.tiles[16..]
    == [Tile { number: 17, levels: trial_of("------+"), batch: 3 }]
}

test "a recipe that's alone in a new batch measures only that batch's shift" {
  var lab = Driver.new(fired_with_three_effects(), (80, 60))
  before = lab.recipe()
  _ = lab.press("a\r20\r")
  lines = lab.estimates()
  expect lines[2].starts_with("58.00 ±0.00 average")
    and lines[3].starts_with("-46.00 ±0.00 batch 2 ")
  expect lines.has("+10.00 ±0.00 ██████████ A kiln heat, 1220 °C → 1260 °C")
  expect lab.recipe() == before
}

test "a factor that was never varied stops every recipe" {
  var lab = Driver.new(fired_with_three_effects(), (80, 60))
  _ = lab.press("5nsieve\r")
  expect lab.estimates().has("+10.00 ±0.00 ██████████ A - AH together")
  screen = lab.press("g")
  expect screen.contains("No factor counts") and not is_recipe(screen)
  _ = lab.press("u")
  expect lab.recipe() == lines_of("+-????+")
}

test "an estimate counts unless it shows as 0.00" {
  var lab = Driver.new(Experiment.starter(0))
  _ = lab.press("\r50\r".repeat(15) + "\r50.08\r")
  expect lab.recipe() == all_high

  _ = lab.press_on(16, "\r49.92\r")
  expect lab.recipe() == all_low

  _ = lab.press_on(16, "\r50.01\r")
  screen = lab.press("2g")
  expect screen.contains("No factor counts") and not is_recipe(screen)
}

test "with no gloss, or only a pair's effect, there's no recipe" {
  var study = Experiment.starter(0)
  if each(false, true) {
    for row, tile in copy study.tiles {
      study.set_gloss(row, if tile.levels[0] == tile.levels[1] { 60 } else { 50 })
    }
  }

  var lab = Driver.new(study)
  screen = lab.press("2g")
  expect screen.contains("No factor counts") and not is_recipe(screen)
  _ = lab.press("a")
  expect lab.app.experiment == study
}

test "the recipe goes around a forbidden combination, and says where" {
  var study = fired_with_three_effects()
  study.add_rule([:high, :low, none, none, none, none, none])
  study.add_rule([none, none, :low, none, none, none, :high])
  var wanted = lines_of("++????+")
  wanted[1] = "coat: thick (less gloss, but avoids a forbidden combination)"
  wanted[2] = "grinding: 4 h (undecided, but avoids a forbidden combination)"

  var lab = Driver.new(study)
  expect lab.recipe() == wanted
  _ = lab.press("a")
  expect order.shuffled(lab.app.experiment).map(tile => tile.levels) == [trial_of("+++---+")]
}

test "with every tile forbidden, there's no recipe" {
  var lab = Driver.new(fired_with_three_effects())
  screen = lab.press("{forbid_hot}{forbid_cool}2g")
  expect screen.contains("Every possible tile has a forbidden") and not is_recipe(screen)
}

test "an undo, a redo, a page or Escape closes the recipe, and a then adds nothing" {
  var lab = Driver.new(fired_with_three_effects())
  _ = lab.press("bbu")
  expect is_recipe(lab.press("2g"))
  expect not is_recipe(lab.press(each("u", "r", "12", escape)))
  _ = lab.press("a")
  expect lab.app.experiment.tiles.size == 16
}

test "names and levels that look alike are told apart" {
  var study = fired_with_three_effects()
  study.reword_factor(1, Factor { name: "Clay", low: "thick", high: "Thick" }, is_confirmed: true)
  var lab = Driver.new(study)
  lines = lab.recipe()
  expect lines[1] == "B Clay: thick (-)" and lines[6] == "G clay: white"
}

test "a recipe that doesn't fit scrolls, and none of its words is cut" {
  var study = study_with_factors(10)
  for at in 0..10 {
    name = "{"long ".repeat(4 * at)}name{at}"
    study.reword_factor(at, Factor { name, low: "low{at}", high: "high{at}" })
  }

  study.lay_out(32)
  for row, tile in copy study.tiles {
    study.set_gloss(row, if tile.levels[9] == :high { 60 } else { 50 })
  }

  var lab = Driver.new(study, (40, 7))
  var seen = lab.press("2g")
  expect not seen.contains("high9")
  for _ in 0..50 { seen.add(lab.press(down)) }
  for at in 0..10 {
    expect seen.contains("name{at}:") and seen.contains(if at == 9 { "high9" } else { "low{at}" })
  }
}

// Returns each factor's estimate in the exact model, or 0 if it's mixed or the page shows 0.00.
fn exact_gains(study: Experiment, page: [Text]) -> List<F64> {
  var gains = List.filled(7, 0.0)
  for fitted in exact.fit_study(study) {
    [(:main(at), _)] = fitted.terms else continue
    name = study.factors[at].name
    is_zero = page.any(
      line => line.starts_with("0.00 ") and line.contains(" {name}, ") and line.contains("→")
    )
    if not is_zero { gains[at] = fitted.value }
  }

  gains
}

fn gloss_of(levels: Trial, gains: [F64]) -> F64 {
  List.filled_by(7, at => if levels[at] == :high { gains[at] } else { 0.0 }).sum()
}

test "the recipe is the best allowed tile in the exact model, and a adds just that tile" (
  seed: u32,
) {
  set_time_limit(120s)
  study = drawn_study(seed, share_measured: each(0.9, 1.0))
  var lab = Driver.new(study, (80, 600))
  gains = exact_gains(study, lab.estimates())

  // These are in the order in which they win a tie.
  allowed = List
    .filled_by(128, bits => trial_from_bits(bits, 7).reversed())
    .filter(levels => forbidden.allows(study.rules, levels))
  if gains.all(gain => gain == 0.0) or allowed.is_empty() {
    expect not is_recipe(lab.press("g"))
    _ = lab.press("a")
    expect lab.app.experiment == study
    return
  }

  most = allowed.map(levels => gloss_of(levels, gains)).max_by(gloss => gloss)
    else panic("one is allowed")
  wanted = allowed.first_where(levels => gloss_of(levels, gains) > most - 1e-9)
    else panic("one has the most")
  lines = lab.recipe()
  expect lines.size == 7
  for at, line in lines {
    is_high = wanted[at] == :high
    expect line.cut_text(" (").0 == if is_high { all_high[at] } else { all_low[at] }
    expect line.contains("undecided") == (gains[at] == 0.0)
    expect line.contains("forbidden") == (is_high != (gains[at] > 0.0))
  }

  _ = lab.press("a")
  batch = study.follow_up_batch() else panic("the batches are small")
  added = Tile { number: study.tiles.size + 1, levels: wanted, batch }
  expect lab.app.experiment.tiles == study.tiles + [added]
  expect order.shuffled(lab.app.experiment).has(added)
}
