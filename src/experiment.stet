// Everything that the technician has entered, and the ways in which she may change it.
import ./trial { Level, Trial }

// `low` and `high` say what the two levels are in the lab, such as "1220 °C".
pub data Factor { name: Text, low: Text, high: Text }

// `number` is written on the tile, so it stays the same when other tiles come and go.
pub data Tile { number: TileNumber, levels: Trial }
pub type TileNumber = Int where it >= 1

pub type Experiment { pub readonly factors: List<Factor>, pub readonly tiles: List<Tile> = [] }
  claim @factors.size >= 1
  claim every tile in @tiles { tile.levels.size == @factors.size }
  claim every at in 1..@tiles.size { @tiles[at - 1].number < @tiles[at].number }

// Why a change wasn't made.
pub table Refusal | message: Str {
  out_of_numbers  | "There's no tile number left after the last one."
}

pub fn Factor.describe(self, level: Level) -> Str {
  if level == :high { @high } else { @low }
}

// Returns the seven factors of a glaze study, as a start for the technician to change.
pub fn Experiment.glaze_study() -> Experiment {
  Experiment {
    factors: [
      Factor { name: "kiln heat", low: "1220 °C", high: "1260 °C" },
      Factor { name: "coat", low: "thin", high: "thick" },
      Factor { name: "grinding", low: "1 h", high: "4 h" },
      Factor { name: "soak", low: "10 min", high: "40 min" },
      Factor { name: "cooling", low: "slow", high: "fast" },
      Factor { name: "silica", low: "25%", high: "35%" },
      Factor { name: "clay", low: "buff", high: "white" },
    ],
  }
}

pub fn Experiment.add_tile(edit self, take levels: Trial) {
  require levels.size == @factors.size

  last: Int = @tiles.last()?.number else 0
  number = last.checked_add(1) else fail Refusal.out_of_numbers
  @tiles.push(Tile { number, levels })
}

pub fn Experiment.remove_tile(edit self, row: Size) {
  require row < @tiles.size

  _ = @tiles.remove(row)
}

// Switches one factor of one tile between low and high.
pub fn Experiment.flip(edit self, row: Size, factor: Size) {
  require row < @tiles.size and factor < @factors.size

  @tiles[row].levels[factor] = @tiles[row].levels[factor].opposite()
}
