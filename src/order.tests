import ./samples { drawn_study, sixteen_trials, study_of, study_with_factors, trials_of }
import ./wording

fn numbers(study: Experiment) -> List<Int> { shuffled(study).map(tile => tile.number) }

test "the sheet gives each tile's levels in words" {
  var study = study_of(trials_of("+-+-+-+ -+-+-+- ++----- -------"))
  study.add_rule([:high, :high, none, none, none, none, none])
  study.toggle_broken(3)
  expect sheet(study) == [
    "Step  Tile  kiln heat  coat   grinding  soak    cooling  silica  clay   Gloss",
    "   1     1  1260 °C    thin   4 h       10 min  fast     25%     white",
    "   2     2  1220 °C    thick  1 h       40 min  slow     35%     buff",
    "Left out as forbidden: tile 3",
  ]
}

// Returns each cell of a line of the sheet, with the column that it starts in.
fn cells_in(line: Str) -> List<(Int, Text)> {
  var cells = List<(Int, Text)>(), column = 0
  for piece in line.split_text("  ") {
    if not piece.is_blank() {
      cells.push((column + piece.size - piece.trim_start().size, copy piece.trim()))
    }

    column += piece.char_count() + 2
  }

  cells
}

fn is_forbidden(tile: Tile, study: Experiment) -> Bool {
  factors = List.filled_by(study.factors.size, at => at)
  study.rules.any(rule => factors.all(at => rule[at] != tile.levels[at].opposite()))
}

test "each tile to be made has one row, with its own levels under their factors' names" (
  seed: u32,
) {
  var study = drawn_study(seed, share_measured: 0.2)
  study.reshuffle(seed)

  // After this, a tile's number isn't its position.
  if study.tiles.find_where(tile => not tile.is_fired()) is some(row) { study.remove_tile(row) }
  unfired = study.tiles.filter(tile => tile.gloss is none and not tile.is_broken)
  var waiting = unfired.filter(tile => not is_forbidden(tile, study)), lines = sheet(study)
  left_out = unfired.filter(tile => is_forbidden(tile, study)).map(tile => "{tile.number}")
  if not left_out.is_empty() {
    expect lines.pop() == "Left out as forbidden: tile {left_out.join(", ")}"
  }

  expect lines.size == 1 + waiting.size
  headings = cells_in(lines[0])
  first_factor = if study.tiles.any(tile => tile.batch > 1) { 3 } else { 2 }
  for step in 1..lines.size {
    cells = cells_in(lines[step])
    expect cells.size == first_factor + study.factors.size and cells[0].1 == "{step}"
    tile = waiting.remove(
      waiting.find_where(each => "{each.number}" == cells[1].1)
        else panic("that tile isn't waiting")
    )
    if first_factor == 3 {
      expect headings[2].1 == "Batch" and cells[2].1 == "{tile.batch}"
    }

    for at, factor in study.factors {
      (column, heading) = headings[first_factor + at]
      expect heading == factor.name
      expect cells[first_factor + at]
        == (column, if tile.levels[at] == :high { factor.high } else { factor.low })
    }
  }
}

test "a label from a file can't start a row of its own" {
  var study = study_of(trials_of("+------"))
  study.reword_factor(0, Factor { name: "heat", low: "cool", high: "hot\n   2     9  cool" })
  expect sheet(study).size == 2
}

expect sheet(study_of([])) == ["No tiles are waiting to be made."]

test "firing a tile leaves the others in their order" (seed: u32, choice: u8) {
  var study = study_of(sixteen_trials())
  study.reshuffle(seed)
  before = numbers(study)
  expect before.sorted() == List.filled_by(16, at => at + 1)

  row = choice % 16
  study.set_gloss(row, 50)
  expect numbers(study) == before.filter(number => number != row + 1)
}

test "once any tile is outside batch 1, even a fired one, the sheet gives each tile's batch" {
  var study = study_of(trials_of("+-+-+-+ -+-+-+-"))
  study.set_batch(0, 12)
  expect sheet(study) == [
    "Step  Tile  Batch  kiln heat  coat   grinding  soak    cooling  silica  clay   Gloss",
    "   1     2      1  1220 °C    thick  1 h       40 min  slow     35%     buff",
    "   2     1     12  1260 °C    thin   4 h       10 min  fast     25%     white",
  ]

  study.toggle_broken(0)
  expect sheet(study)[1].starts_with("   1     2      1  1220 °C")
}

test "the order goes batch by batch, and each batch keeps the order that it had" (
  seed: u32,
  choices: [u8; 16],
) {
  var study = Experiment.starter(seed)
  before = numbers(study)
  batches = [1, 2, 10]
  for row, choice in choices { study.set_batch(row, batches[choice % 3]) }
  expect numbers(study)
    == batches.flat_map(batch => before.filter(number => study.tiles[number - 1].batch == batch))
}

test "every order is about as likely as any other" {
  var study = study_of(sixteen_trials()[..3]), counts = Map<List<Int>, Int>()
  for seed in 0..6000 {
    study.reshuffle(u32(seed))
    counts.increment(numbers(study))
  }

  expect counts.size == 6 and counts.all((_, count) => 900 < count < 1100)
}

test "the sheet can be followed when two levels, or two factors, have the same words" {
  var study = study_of(trials_of("-+----- -------"))
  study.reword_factor(1, Factor { name: "soak", low: "thick", high: "thick" })
  expect sheet(study) == [
    "Step  Tile  A kiln heat  B soak     C grinding  D soak  E cooling  F silica  G clay  Gloss",
    "   1     1  1220 °C      thick (+)  1 h         10 min  slow       25%       buff",
    "   2     2  1220 °C      thick (-)  1 h         10 min  slow       25%       buff",
  ]
}

// Labels that print alike, or that look like what the program adds to a label.
table Label   | words: Str {
  plain       | "thin"
  other       | "thick"
  padded      | "thin "
  hidden      | "th\u{200b}in"
  marked      | "thin\u{200e}"
  bell        | "\x07"
  backspace   | "\x08"
  with_sign   | "thin (+)"
  with_letter | "A thin"
}

fn all_read_differently(texts: [Text]) -> Bool {
  seen = texts.map(text => text.replace("\u{200b}", "").replace("\u{200e}", ""))
  Set.of(seen.map(text => text.words().list().join(" "))).size == texts.size
}

test "whatever the words are, different settings never read the same" (labels: [[Label; 3]; 2]) {
  var study = study_with_factors(2)
  for at, [name, low, high] in labels {
    study.reword_factor(at, Factor { name: name.words, low: low.words, high: high.words })
  }

  study.add_tiles(trials_of("-- +- -+ ++"), 1)
  lines = sheet(study).map(line => cells_in(line)[2..].map(cell => cell.1))
  expect all_read_differently(lines[0])
  expect all_read_differently(lines[1..].map(cells => cells.join(" | ")))

  rules: List<forbidden.Combination> = [[:low, none], [:high, none], [none, :low], [none, :high]]
  expect all_read_differently(rules.map(rule => wording.combination(rule, study.factors)))
}
