// The shuffled order for making the tiles.
import random
import unicode
import ./experiment { Experiment, Factor, Tile }
import ./forbidden { is_allowed }
import ./wording { factor_names, is_level_name, level_name }

const column_gap = 2  // as `unicode.format_table` leaves

// Each tile draws a lot of its own, so the others keep their order when it's fired, moved or
// deleted, and a sheet that was printed earlier stays right.
pub fn shuffled(study: Experiment) -> List<Tile> {
  claim every tile in result {
    tile.gloss is none and not tile.is_broken and is_allowed(tile.levels, study.rules)
  }

  claim is_permutation(result, study.tiles.filter(tile => study.is_to_make(tile)))
  claim every at in 1..result.size { result[at - 1].batch <= result[at].batch }

  to_make = study.tiles.filter(tile => study.is_to_make(tile))
  to_make.sorted_by(tile => (tile.batch, lot(study.seed, tile.number)))
}

pub fn new_seed() -> u32 { u32(Random.below(1 << 32)) }

fn lot(seed: u32, number: Int) -> u64 {
  var rng = random.stream(seed, number)
  rng.next()
}

// Returns the order as a table for the bench, in the lab's own words and with room for the gloss.
pub fn sheet(study: Experiment) -> List<Text> {
  tiles = shuffled(study)
  var lines = if tiles.is_empty() {
    ["No tiles are waiting to be made."]
  } else {
    aligned(cells(tiles, study), study)
  }

  left_out = study.tiles.filter(tile => study.is_flagged(tile))
  if not left_out.is_empty() {
    lines.push("Left out as forbidden: tile {left_out.map(tile => "{tile.number}").join(", ")}")
  }

  lines
}

// Returns the columns of text that each factor takes on the sheet, as a start and an end. A sheet
// with no tiles has no factors.
pub fn factor_spans(study: Experiment) -> List<(Int, Int)> {
  tiles = shuffled(study)
  if tiles.is_empty() { return [] }

  // One more row marks where each factor starts, and then where the gloss does.
  marks: List<Text> =
    number_headings(study).map(_ => Text()) + List.filled(study.factors.size + 1, "|")
  ruler = aligned(cells(tiles, study) + [marks], study)[1 + tiles.size]
  starts = List.filled_by(ruler.size, at => at).filter(at => ruler[at] == '|')
  List.filled_by(study.factors.size, at => (starts[at], starts[at + 1] - column_gap))
}

// Returns the headings of the columns that come before the factors.
fn number_headings(study: Experiment) -> List<Text> {
  if study.has_batches() { ["Step", "Tile", "Batch"] } else { ["Step", "Tile"] }
}

fn cells(tiles: [Tile], study: Experiment) -> List<List<Text>> {
  var rows: List<List<Text>> = [number_headings(study) + factor_names(study.factors) + ["Gloss"]]
  shows_batch = study.has_batches()
  for at, tile in tiles { rows.push(row_of(at + 1, tile, study.factors, shows_batch)) }
  rows
}

fn aligned(rows: [List<Text>], study: Experiment) -> List<Text> {
  unicode.format_table(rows, number_headings(study).map(_ => :right)).lines().map(line => copy line)
}

fn row_of(step: Int, tile: Tile, factors: [Factor], shows_batch: Bool) -> List<Text> {
  // The tile's number is followed by its own batch, if that's shown, and its own levels, each in
  // its own factor's words.
  spec first = if shows_batch { 3 } else { 2 }
  claim result.size == first + tile.levels.size and result[1] == "{tile.number}"
  claim if shows_batch { result[2] == "{tile.batch}" }
  claim every at, level in tile.levels { is_level_name(result[first + at], factors[at], level) }

  var row: List<Text> = ["{step}", "{tile.number}"]
  if shows_batch { row.push("{tile.batch}") }
  for factor, level in tile.levels { row.push(level_name(factors[factor], level)) }
  row
}
