import /src/driver { Driver, expect_paragraphs, panel_lines }
import /src/exact
import /src/experiment { Experiment }
import /src/keys { down, forbid_cool, forbid_hot, forbid_hot_and_thick, forbid_thick }
import /src/samples {
  drawn_study, fired_with_heat_effect, sixteen_trials, study_of, study_with_factors,
  trial_from_bits,
}
import /src/trial { Batch, Level, in_batch }

fn open_lab() -> Driver {
  var lab = Driver.new(study_of(sixteen_trials()))
  _ = lab.open(:follow_up)
  lab
}

test "adding the tiles for everything leaves nothing mixed, and one undo takes them back" {
  var lab = open_lab()
  expect lab.press("\r").contains("14 more tiles would clear")
  expect lab.press("a").contains("Added tiles 17 to 30.")
  expect not lab.press("").contains("Impossible")
  expect lab.open(:follow_up).contains("already clear")
  expect lab.press("u").contains("AB = CE = FG") and lab.app.experiment.tiles.size == 16
}

test "one chain can be separated by itself" {
  var lab = open_lab()
  screen = lab.press("{down}\r")
  expect screen.contains("5 more tiles would clear") and screen.contains("│ AB CE FG  ")
  expect lab.press("a").contains("│ average A B C D E F G AB CE FG ")
}

test "a suggestion is dropped when the goal changes" {
  var lab = open_lab()
  expect lab.press("\r{down}a").contains("Choose what") and lab.app.experiment.tiles.size == 16
}

test "a suggestion made before a combination was forbidden can't be added" {
  var lab = open_lab()
  _ = lab.press("\r")
  _ = lab.press(forbid_hot_and_thick)
  _ = lab.open(:follow_up)
  expect lab.press("a").contains("Choose what") and lab.app.experiment.tiles.size == 16

  screen = lab.press("\r")
  expect screen.contains("No allowed tiles can clear") and screen.contains("│ average, A, B, AB  ")
}

test "with every trial forbidden, there's nothing to add" {
  var lab = open_lab()
  _ = lab.press(forbid_hot + forbid_cool)
  _ = lab.open(:follow_up)
  screen = lab.press("\ra")
  expect screen.contains("No allowed tiles can clear") and lab.app.experiment.tiles.size == 16
}

test "with too many factors to try every trial, it speaks only of those that it tried" {
  var lab = Driver.new(study_with_factors(13))
  expect lab.press("{forbid_hot}3\r").contains("No allowed tiles that were tried can clear")
}

test "twins that no allowed tile can separate are still named together" {
  var study = study_of(sixteen_trials())
  study.add_rule([:high, none, none, none, none, none, none])
  var lab = Driver.new(study)
  expect_paragraphs(panel_lines(lab.press("3\r"), 1)[1..3], [
    "average = -A, B = -AB, C = -AC, D = -AD, E = -AE, F = -AF, G = -AG",
  ])
}

test "the page names whole sets of twins, and shows just the tiles that a adds" (
  seed: u32,
  choice: u8,
  extra_width: u8,
) {
  set_time_limit(120s)
  study = drawn_study(seed, share_measured: each(0.1, 0.9))
  had = study.usable_trials()
  was_clear = exact.clear_of_seven(had)
  goals =
    exact.chains(exact.effects_of(7, had), had).filter(chain => not was_clear.has(chain.first))
  goal = choice % (goals.size + 1)

  var lab = Driver.new(study, (50 + extra_width % 50, 100))
  screen = lab.press("3{down.repeat(goal)}\r")
  expect_paragraphs(
    panel_lines(screen, 0),
    ["Everything"] + goals.map(chain => chain.labels.join(" = ")),
  )

  _ = lab.press("a")
  added = lab.app.experiment.tiles[study.tiles.size..].map(tile => tile.levels)
  highest = study.tiles.map(tile => tile.batch).max() else 1
  is_fired =
    study.tiles.any(tile => tile.batch == highest and (tile.gloss is not none or tile.is_broken))
  batch = if is_fired { highest + 1 } else { highest }
  expect lab.app.experiment.tiles[study.tiles.size..].all(tile => tile.batch == batch)

  after = had + in_batch(added, Batch(batch))
  chosen = if goal == 0 { goals.flat_map(chain => chain.members) } else { goals[goal - 1].members }
  now_clear = exact.clear_of_seven(after)
  cleared = now_clear.filter(effect => chosen.has(effect)).map(effect => exact.label_of(effect))
  stuck = exact.chains(exact.effects_of(7, after), after).filter(
    chain => chain.members.any(effect => chosen.has(effect)) and not now_clear.has(chain.first)
  )

  var wanted = List<Text>()
  if not stuck.is_empty() {
    wanted += ["No allowed tiles can clear", exact.in_one_line(stuck)]
  }

  if not added.is_empty() {
    count = "In batch {batch}, {added.size.with_noun("more tile")}"
    if cleared.is_empty() {
      wanted.push("{count} would leave less mixed, but clear nothing")
    } else {
      wanted += ["{count} would clear", cleared.join(" ")]
    }

    wanted.push("A  B  C  D  E  F  G")
    for levels in added {
      wanted.push(levels.map(level => if level == :high { "+" } else { "-" }).join("  "))
    }
  }

  expect_paragraphs(panel_lines(screen, 1), wanted)
}

test "a chain that's wider than the panel isn't wrapped inside a name" {
  var study = study_of([])
  for factor in 0..7 {
    study.add_rule(List.filled_by(7, at => if at == factor { Level.low } else { none }))
  }

  var lab = Driver.new(study)
  expect panel_lines(lab.press("3\r"), 1).any(line => line.contains("BE"))
}

test "a chain that's taller than the list of goals can be read to its end" {
  var study = study_with_factors(14)
  study.add_tile(List.filled(14, Level.low))
  var lab = Driver.new(study)
  expect lab.press("3{down}\t{down.repeat(9)}").contains("= NO")
}

test "suggested tiles go in the highest batch, or in the next if a tile there is fired" {
  (keys, batch) = each(
    ("", 2),
    ("nm5\r", 5),
    ("nm5\rb", 6),
    ("nm5\rbb", 5),
    ("nm5\r\r50\r", 6),
    ("nm5\r\r50\rb", 6),
  )
  var lab = Driver.new(fired_with_heat_effect())
  expect lab.press("{keys}3\r").contains("In batch {batch}, ")

  had = lab.app.experiment.tiles.size
  expect lab.press("a").contains("Added tiles")
  expect lab.app.experiment.tiles[had..].all(tile => tile.batch == batch)
}

test "it says so if there's no number for the next batch" {
  var lab = Driver.new(fired_with_heat_effect())
  expect lab.press("m{Int.max_value()}\ry3\r").contains("no batch number left")
}

test "everything takes one more tile once the first ones are fired" {
  var unfired = Driver.new(Experiment.starter(0)), fired = Driver.new(fired_with_heat_effect())
  expect unfired.press("3\r").contains("In batch 1, 14 more tiles would clear")
  expect fired.press("3\r").contains("In batch 2, 15 more tiles would clear")
}

test "a drift in the follow-up tiles isn't taken for the effects that they separate" {
  var lab = Driver.new(fired_with_heat_effect(), (80, 60))
  screen = lab.press("3{down}\r")
  expect screen.contains("In batch 2, 6 more tiles would clear") and screen.contains("│ AB CE DF  ")

  _ = lab.press("a")
  for tile in copy lab.app.experiment.tiles[16..] {
    _ = lab.press(if tile.levels[0] == :high { "\r65\r" } else { "\r55\r" })
  }

  lines = lab.estimates()
  expect lines[2] == "55.00 ±0.00 average gloss" and lines[3].starts_with("+5.00 ±0.00 batch 2 ")
  expect lines[4] == "+10.00 ±0.00 ██████████ A kiln heat, 1220 °C → 1260 °C"
  for pair in ["AB kiln heat × coat", "CE grinding × cooling", "DF soak × silica"] {
    expect lines.has("0.00 ±0.00 {pair}")
  }
}

test "no tile is suggested only to measure a batch that it would begin" {
  var lab = Driver.new(fired_with_heat_effect())
  screen = lab.press("{forbid_hot}{forbid_thick}3\r")
  expect screen.contains("In batch 2, 13 more tiles would clear")
  expect_paragraphs(panel_lines(screen, 1)[..2], [
    "No allowed tiles can clear",
    "AC, AD, AE, AF, BC, BD, BE, BF",
  ])

  _ = lab.press("a" + "\r50\r".repeat(13))
  added = lab.app.experiment.tiles[16..]
  expect added.size == 13
    and added.all(tile => tile.levels[..2] == [:low, :low] and tile.gloss == 50)
  expect not lab.press("3\r").contains("more tile") and lab.app.proposal?.trials == []
}

test "a mixed shift can be chosen, and takes a repeat from its batch and one from the base" {
  (measuring, offer) = each(("", "In batch 2, 1 more tile"), ("\r54\r", "In batch 3, 2 more tiles"))
  var lab = Driver.new(fired_with_heat_effect())
  _ = lab.press("n m2\r{measuring}3")
  at = lab.app.design.unclear_groups().find_where(group => group.label() == "batch 2")
    else panic("it's mixed")
  screen = lab.press("{down.repeat(1 + at)}\r")
  expect screen.contains("{offer} would clear") and screen.contains("│ batch 2   ")
  expect lab.press("a").contains("│ average batch 2 ")
}

test "a shift and the factor that's its twin are cleared together" {
  var study = fired_with_heat_effect()
  for row in 1..16 by 2 { study.set_batch(row, 2, is_confirmed: true) }
  var lab = Driver.new(study)
  screen = lab.press("3{down}{down}\r")
  expect screen.contains("In batch 3, 2 more tiles would clear")
    and screen.contains("│ batch 2 A  ")
}

test "a shift's name isn't wrapped between its two words, in the check or in a suggestion" {
  var study = fired_with_heat_effect()
  for batch in 2..9 { study.add_tile(List.filled(7, Level.low), Batch(batch)) }
  for batch in 9..16 {
    study.add_tile(trial_from_bits(1 << (batch - 9), 7), Batch(batch))
  }

  if each(false, true) {
    for row in 16..study.tiles.size { study.set_gloss(row, 50) }
    for level in Level.all { study.add_rule([level, none, none, none, none, none, none]) }
  }

  var lab = Driver.new(study, (each(60, 67, 74, 80), 100))
  for keys in ["", "3\r"] {
    lines = panel_lines(lab.press(keys), 1)
    expect lines.any(line => line.contains("batch 15"))
    expect lines.filter(line => line.trim().ends_with("batch")) == []
  }
}
