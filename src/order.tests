import ./samples { sixteen_trials, study_of, trials_of }

fn numbers(study: Experiment) -> List<Int> { shuffled(study).map(tile => tile.number) }

test "the sheet gives each tile's levels in words" {
  var study = study_of(trials_of("+-+-+-+ -+-+-+- ++----- -------"))
  study.add_rule([:high, :high, none, none, none, none, none])
  study.toggle_broken(3)
  expect sheet(study) == [
    "Step  Tile  kiln heat  coat   grinding  soak    cooling  silica  clay   Gloss",
    "   1     1  1260 °C    thin   4 h       10 min  fast     25%     white",
    "   2     2  1220 °C    thick  1 h       40 min  slow     35%     buff",
    "Left out as forbidden: tile 3",
  ]
}

expect sheet(study_of([])) == ["No tiles are waiting to be made."]

test "firing a tile leaves the others in their order" (seed: u32, choice: u8) {
  var study = study_of(sixteen_trials())
  study.reshuffle(seed)
  before = numbers(study)
  expect before.sorted() == List.filled_by(16, at => at + 1)

  row = choice % 16
  study.set_gloss(row, 50)
  expect numbers(study) == before.filter(number => number != row + 1)
}

test "every order is about as likely as any other" {
  var study = study_of(sixteen_trials()[..3]), counts = Map<List<Int>, Int>()
  for seed in 0..6000 {
    study.reshuffle(u32(seed))
    counts.increment(numbers(study))
  }

  expect counts.size == 6 and counts.all((_, count) => 900 < count < 1100)
}
