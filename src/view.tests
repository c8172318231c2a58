import extra/term_ui as ui
import ./app { Page }
import ./driver { Driver, panel_lines }
import ./experiment { Experiment, Factor }
import ./keys { add_flux, add_follow_up, add_recipe, down, forbid_hot, right }
import ./samples { fired_with_three_effects, measure, study_with_factors, trial_from_bits }
import ./trial { Level, factor_letter }

test "u takes back one change at a time" {
  var lab = Driver.new(Experiment.glaze_study())
  expect lab.press("n ").contains("kiln heat: 1260 °C")
  expect lab.press("u").contains("kiln heat: 1220 °C")
  expect lab.press("uu").contains("There's nothing to undo.")
  expect lab.app.experiment == Experiment.glaze_study()
  expect not lab.press("n").contains("nothing to undo")
}

test "a result that's undone from another page is announced, and r brings it back" {
  var lab = Driver.new(Experiment.starter(0))
  expect lab.press("\r62.5\r2u").contains("Erased tile 1's gloss of 62.50. Press r")
  expect lab.press("r").contains("62.50")
  expect lab.press("u1br").contains("There's nothing to redo.")
}

test "an undo names the gloss that it takes or replaces, and other undos name none" {
  var lab = Driver.new(Experiment.starter(0))
  for tile in fired_with_three_effects().tiles { _ = lab.press("\r{tile.gloss else 0}\r") }
  expect lab.press("{add_recipe}u").contains("Took back the last change. Press r to redo it.")
  expect lab.press("u").contains("Erased tile 16's gloss of 62.00. Press r to bring it back.")
  _ = lab.press("r")
  expect lab.app.experiment == fired_with_three_effects()
  expect lab.press_on(16, "\r63\ru")
    .contains("Replaced tile 16's gloss of 63.00 with 62.00. Press r to bring it back.")
}

test "a refusal closes its dialog, unless another answer could be taken" {
  (keys, refusal, stays_open) = each(
    ("\r50\r", "it can't be measured", false),
    ("l\r", "the table can't be replaced", false),
    ("5n\r", "can't be blank", true),
    ("6n\r", "Choose a level", true),
  )
  var lab = Driver.new(Experiment.starter(0))
  _ = lab.press("b")
  before = copy lab.app.experiment
  expect lab.press(keys).contains(refusal) and lab.app.experiment == before
  expect (lab.app.question is not none) == stays_open
}

table Step      | keys: Str {
  flip          | "1 "
  measure       | "1\r62.5\ry"
  erase         | "1x"
  break_tile    | "1b"
  copy_tile     | "1n"
  delete_tile   | "1d"
  move_tile     | "1m2\ry"
  add_factor    | add_flux
  delete_factor | "5dy"
  forbid        | forbid_hot
  allow         | "6d"
  follow_up     | add_follow_up
  add_recipe    | add_recipe
  undo          | "u"
  redo          | "r"
}

type Steps = List<(Step, u8)> where it.size <= 12

// Returns the check and the estimates as they're drawn. The check is to the right of the table.
fn findings(edit lab: Driver) -> List<Text> {
  check = lab.open(:tiles).lines().filter_map(line => copy (try line.cut_text("││").1))
  expect check.any(line => line.contains("Factors"))
  check + [lab.open(:estimates)]
}

test "undo and redo walk through the versions, and the screens follow" (steps: Steps) {
  set_time_limit(120s)
  var start = study_with_factors(3)
  start.lay_out(4)
  var lab = Driver.new(start, (100, 40)), versions: List<Experiment> = [start], current = 0
  for (step, row) in steps {
    lab.app.tile = row % max(lab.app.experiment.tiles.size, 1)
    if step is :measure | :move_tile and lab.app.experiment.tiles.is_empty() { continue }
    _ = lab.press(step.keys)
    match step {
      :undo => current = max(current - 1, 0)
      :redo => current = min(current + 1, versions.size - 1)
      else => if lab.app.experiment != versions[current] {
        current += 1
        versions.truncate(current)
        versions.push(lab.app.experiment)
      }
    }

    expect lab.app.experiment == versions[current]
    var reopened = Driver.new(versions[current], (100, 40))
    expect findings(edit lab) == findings(edit reopened)
  }
}

test "only a copy joins a batch that has been in the kiln, and just then it says so" (
  steps: Steps,
) {
  set_time_limit(120s)
  var start = study_with_factors(2)
  start.lay_out(4)
  if each(false, true) {
    for row in 0..4 { measure(edit start, row, 5000 + 100 * row) }
  }

  var lab = Driver.new(start)
  for (step, row) in steps {
    if lab.app.experiment.tiles.is_empty() { break }
    lab.app.tile = row % lab.app.experiment.tiles.size
    _ = lab.press(step.keys)

    // Whatever the step has left, each way to add tiles is tried on it.
    had = copy lab.app.experiment.tiles
    fired = had.filter(tile => tile.gloss is not none or tile.is_broken).map(tile => tile.batch)
    for addition in [Step.follow_up, Step.add_recipe, Step.copy_tile] {
      var trying = Driver { app: lab.app, session: ui.Session.new((80, 24)) }
      screen = trying.press(addition.keys)
      added = trying.app.experiment.tiles[had.size..]
      if added.first_where(tile => fired.has(tile.batch)) is some(tile) {
        expect addition == :copy_tile
        expect screen.contains("Batch {tile.batch} is already fired") and screen.contains("use m")
      } else {
        expect not screen.contains("already fired")
      }
    }
  }
}

// Returns each measured tile's number and gloss, as a message would name them.
fn measurements(study: Experiment) -> List<Text> {
  study.tiles.filter_map(tile => "tile {tile.number}'s gloss of {try tile.gloss}")
}

test "no keys break the screen, few change a gloss, and none drops one without naming it" (
  choices: List<u8>,
  width: u8,
  height: u8,
) {
  set_time_limit(120s)
  var lab = Driver.new(study_with_factors(3), (width % 100, height % 30))
  _ = lab.press("l\r\r50\r\r60\r")
  for choice in choices.first_items(60) {
    events = lab.session.active_events()
    event = events[choice % events.size]
    before = measurements(lab.app.experiment)
    is_confirmed = lab.app.question is :confirmation(:gloss(_, _)) and event is :key(:char('y'), _)
    lab.session.send_event(event)
    _ = lab.press("")
    if event is not :key(:char('x' | 'u' | 'r') | :enter, _) and not is_confirmed {
      expect measurements(lab.app.experiment) == before
    }

    for had in before {
      expect measurements(lab.app.experiment).has(had) or lab.app.notice.contains(had)
    }
  }
}

test "only y, u and r change a fired tile's batch" (choices: List<u8>) {
  set_time_limit(120s)
  var lab = Driver.new(study_with_factors(2))
  _ = lab.press("l\rm3\r\r50\rb")
  for choice in choices.first_items(40) {
    // Keys that are drawn at random would seldom spell a batch.
    if lab.app.question is :batch { _ = lab.press("{choice % 4}") }
    events = lab.session.active_events()
    event = events[choice % events.size]
    before = lab.app.experiment.tiles.filter(tile => tile.is_fired())
    lab.session.send_event(event)
    _ = lab.press("")
    if event is :key(:char('y' | 'u' | 'r'), _) { continue }
    for was in before {
      expect lab.app.experiment.tiles.any(
        now => now.number == was.number and now.batch == was.batch
      )
    }
  }
}

table Entry   | keys: Str {
  fifty       | "\r50\r"
  sixty       | "\r60\r"
  erase       | "x"
  break_tile  | "b"
  delete_tile | "d"
  undo        | "u"
  redo        | "r"
  undo_redo   | "u2r"
}

type Entries = List<(Entry, u8)> where it.size <= 20

test "whatever loses a gloss says which, and how to get it back, and nothing else does" (
  entries: Entries,
) {
  set_time_limit(120s)
  var start = study_with_factors(1)
  start.lay_out(4)
  start.remove_tile(0)  // After this, a tile's number isn't its position.
  for row in 0..2 { start.set_gloss(row, 50) }

  var lab = Driver.new(start)
  for (entry, row) in entries {
    if lab.app.experiment.tiles.is_empty() { break }
    (lab.app.page, lab.app.tile) = (:tiles, row % lab.app.experiment.tiles.size)

    // Only the last key's message is still on the screen.
    _ = lab.press(entry.keys[..entry.keys.size - 1])
    before = copy lab.app.experiment
    screen = lab.press(entry.keys.last_bytes(1))
    after = copy lab.app.experiment
    lost = before.tiles.first_where(tile => {
      tile.gloss is some(gloss)
        and not measurements(after).has("tile {tile.number}'s gloss of {gloss}")
    })

    if lost is none {
      expect not screen.contains("bring it back") and not screen.contains("'s gloss")
    } else if lost is some(tile) and tile.gloss is some(gloss) {
      (way_back, way_on) = if entry == :undo { ("r", "u") } else { ("u", "r") }
      message = screen.lines()
          .first_where(line => line.contains("Press {way_back} to bring it back"))
        else ""
      now = after.tiles.first_where(kept => kept.number == tile.number)?.gloss
      expect message.contains("tile {tile.number}'s gloss of {gloss}")
      expect if now is some(new) {
        message.contains("with {new}")
      } else {
        not message.contains("with")
      }

      _ = lab.press(way_back)
      expect lab.app.experiment == before
      _ = lab.press(way_on)
    }
  }
}

test "no page cuts a factor's name or levels short" (lengths: [u8; 3]) {
  starts = lengths.map(length => "word ".repeat(length % 20))
  (name, low, high) = (starts[0], starts[1], starts[2])
  var study = study_with_factors(1)
  study.reword_factor(0, Factor { name: "{name}heat", low: "{low}cool", high: "{high}hot" })
  var lab = Driver.new(study, (80, 60))
  _ = lab.press("nn \r60\r")
  lab.app.tile = 0
  _ = lab.press("\r50\r")

  // The Order page scrolls sideways, and has tests of its own.
  for (keys, ends) in [
    ("1", "heat: hot"),
    ("2", "heat, cool hot"),
    ("5", "heat cool hot"),
    ("6n ", "heat: hot"),
    ("\r", "heat: hot"),
  ] {
    screen = lab.press(keys)
    expect not screen.contains("…") and ends.words().all(end => screen.contains(end))
  }
}

// Returns the words in one of the page's panels that Down and Tab bring into view.
fn words_reached(edit lab: Driver, page: Page, panel: Size) -> Set<Text> {
  _ = lab.open(page)
  var seen = Set<Text>()
  for _ in 0..3 {
    var screen = lab.press(""), previous = ""
    while screen != previous {
      for line in panel_lines(screen, panel) {
        for word in line.replace("┃", " ").words() { seen.add(word) }
      }

      previous = replace(edit screen, lab.press(down))
    }

    _ = lab.press("\t")
  }

  seen
}

test "whatever a tall terminal shows can be scrolled to in a short one" (bits: u8, extra: u8) {
  set_time_limit(120s)
  var study = study_with_factors(8)
  for at in 0..8 {
    study.reword_factor(at, Factor {
      name: "the bath at stage{at}",
      low: "cool{at}",
      high: "hot{at}",
    })
  }

  study.add_tile(trial_from_bits(bits, 8))
  measure(edit study, 0, 5000)
  study.add_rule(List.filled(8, Level.high))

  (page, panel) =
    each((Page.tiles, 1), (Page.estimates, 0), (Page.follow_up, 0), (Page.forbidden, 0))
  var tall = Driver.new(study, (70, 100)), short = Driver.new(study, (70, 7 + extra % 6))
  missed = words_reached(edit tall, page, panel).difference(words_reached(edit short, page, panel))
  expect missed.keys() == []
}

// Returns how many factors the panel says are out of sight on this side, or none if it doesn't say.
fn hinted(lines: [Text], side: Str) -> Int? {
  hint = try lines.first_where(line => line.trim().ends_with(side))
  (try hint.cut_text(" more ").0.words().last()).to_int()
}

test "each factor is in sight, or is counted on the side where it's hidden" (
  extra_factors: u8,
  extra_width: u8,
  presses: u8,
  extra_batches: u8,
) {
  set_time_limit(120s)
  count = 1 + extra_factors % 14
  var study = study_with_factors(count)
  for at in 0..count {
    study.reword_factor(at, Factor { name: "x{at}", low: "[cool{at}]", high: "hot" })
  }

  batch = 1 + extra_batches % 2
  study.add_tile(List.filled(count, Level.low), batch)
  for page in [Page.tiles, Page.order] {
    var lab = Driver.new(study, (36 + extra_width % 90, 24))
    _ = lab.open(page)
    lines = panel_lines(lab.press(right.repeat(presses % 16)), 0)
    in_sight = List.filled_by(count, at => if page == :tiles {
      lines[0].words().has(factor_letter(at))
    } else {
      lines[1].contains("[cool{at}]")
    })

    first = in_sight.find(true) else panic("one of these columns always fits")
    after = count - first - in_sight.count(is_shown => is_shown)
    expect hinted(lines, "left") == if first > 0 { first } else { none }
    expect hinted(lines, "right") == if after > 0 { after } else { none }
  }
}
