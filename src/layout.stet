// Fills a table with a fractional factorial design.
//
// The first factors go through all of their combinations, and each of the others is the product of
// some of those. A *generator* has a bit for each factor in such a product.
import ./trial { Trial }

// `main_clashes` counts the sets of three factors in which each is the twin of the other two's
// pair, and `pair_clashes` the sets of four whose pairs are twins.
data Fraction { generators: List<Size> = [], main_clashes: Int = 0, pair_clashes: Int = 0 }

// Returns the numbers of tiles to offer: the fewest that give each factor a column, and then twice,
// four and eight times that.
pub fn sizes(factor_count: Size) -> List<Size> {
  var fewest = 2
  while fewest <= factor_count { fewest *= 2 }
  [fewest, 2 * fewest, 4 * fewest, 8 * fewest]
}

// `tile_count` is one of `sizes`. If that's more than all the combinations, they're repeated.
pub fn trials(factor_count: Size, tile_count: Size) -> List<Trial> {
  require tile_count > factor_count and tile_count.count_ones() == 1
  claim every trial in result { trial.size == factor_count }

  generators = best_generators(factor_count, tile_count)
  List.filled_by(tile_count, row => List.filled_by(factor_count, factor => {
    low_count = (generators[factor] & ~row).count_ones()
    if low_count % 2 == 0 { :high } else { :low }
  }))
}

// Choosing one generator at a time can block the later ones, so this tries several families of
// candidates: products of up to so many factors, and of those the ones of an odd number, which
// never clash with a main effect.
fn best_generators(factor_count: Size, tile_count: Size) -> List<Size> {
  products: List<Size> = List.filled_by(tile_count - 1, at => at + 1)
  var tried = List<Fraction>()
  for widest in reverse 1..=(tile_count - 1).count_ones() {
    narrow = products.filter(generator => generator.count_ones() <= widest)
    odd = narrow.filter(generator => generator.count_ones() % 2 == 1)
    if narrow.size >= factor_count { tried.push(choose(factor_count, narrow, tile_count)) }
    if odd.size >= factor_count { tried.push(choose(factor_count, odd, tile_count)) }
  }

  best = tried.min_by(fraction => (fraction.main_clashes, fraction.pair_clashes))
    else panic("the widest family is large enough")
  best.generators
}

// Takes the single factors first, and then each time the candidate that adds the fewest clashes.
fn choose(factor_count: Size, candidates: [Size], tile_count: Size) -> Fraction {
  var fraction = Fraction {}

  // How many pairs and triples of the chosen generators multiply to each generator.
  var pairs = List.filled(tile_count, 0), triples = List.filled(tile_count, 0)
  for _ in 0..factor_count {
    unused = candidates.filter(generator => not fraction.generators.has(generator))
    next = unused.min_by(generator => {
      width = generator.count_ones()
      (width > 1, pairs[generator], triples[generator], -Int(width))
    }) else panic("there's a candidate for each factor")

    fraction.main_clashes += pairs[next]
    fraction.pair_clashes += triples[next]
    for product, count in pairs { triples[product ^ next] += count }
    for earlier in fraction.generators { pairs[earlier ^ next] += 1 }
    fraction.generators.push(next)
  }

  fraction
}
