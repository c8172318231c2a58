// The settings that one tile is made at.

pub table Level | mark: Str {
  low           | "-"
  high          | "+"
}

pub fn Level.opposite(self) -> Level {
  if self == :low { :high } else { :low }
}

// A level for each factor, in the factors' order.
pub type Trial = List<Level>

// Tiles that were made together have the same batch.
pub type Batch = Int where it >= 1

// A trial as it's made in one batch, which is all that the check needs to know of a tile.
pub data BatchTrial { levels: Trial, batch: Batch }

pub fn in_batch(trials: [Trial], batch: Batch) -> List<BatchTrial> {
  trials.map(levels => BatchTrial { levels, batch })
}

pub fn flipped(levels: Trial, factors: [Size]) -> Trial {
  var changed = levels
  for factor in factors { changed[factor] = changed[factor].opposite() }
  changed
}

// I is left out, because in books on experiments it stands for the average.
const letters = "ABCDEFGHJKLMNOPQRSTUVWXYZ"

// Returns the short name of the factor at this position: A to Z, then A2 to Z2, and so on.
pub fn factor_letter(factor: Size) -> Text {
  letter = Char(letters[factor % letters.size])
  round = factor / letters.size + 1
  if round == 1 { "{letter}" } else { "{letter}{round}" }
}

expect [0, 7, 8, 24, 25, 51].map(factor => factor_letter(factor)).join(" ") == "A H J Z A2 B3"
