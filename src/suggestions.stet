// Picks the strongest suggestions. Each is one product of a closed combination, given all the
// others.
import parallel
import ./index { Index, Product }
import ./search { Combination }
import ./strength { Evidence }
import ./thresholds { Percent }

const default_chunk_size = 4096

// `combination` is a position in the list of combinations.
pub data Suggestion { combination: Int, product: Product, evidence: Evidence }

// The counts of the closed combinations. Item n has those with n products.
type Counts { by_size: List<Map<List<Product>, u32>> }

// Returns the `top` strongest, in order. It has to be given all of the closed frequent
// combinations.
pub fn strongest(
  index: Index,
  combinations: [Combination],
  min_confidence: Percent,
  top: Size,
  chunk_size: Int = default_chunk_size,
) -> List<Suggestion> {
  counts = Counts.new(combinations)
  var best = parallel
    .filled_by(combinations.size.ceil_div(chunk_size), chunk => {
      var found = List<Suggestion>()
      for at in chunk * chunk_size..min((chunk + 1) * chunk_size, combinations.size) {
        counts.each_suggestion(index, combinations[at], min_confidence, (product, evidence) => {
          found.push(Suggestion { combination: at, product, evidence })
        })
      }

      keep_strongest(edit found, top)
      found
    })
    .flatten()

  keep_strongest(edit best, top)
  best
}

// The sort is stable, so ties stay in the order of their combinations, and then of their products.
fn keep_strongest(edit suggestions: List<Suggestion>, top: Size) {
  suggestions.sort_with((a, b) => a.evidence.has_more_lift(b.evidence))
  suggestions.truncate(top)
  suggestions.shrink_to_fit()
}

fn Counts.new(combinations: [Combination]) -> Counts {
  var groups = List<List<Int>>()
  for at, each in combinations {
    groups.grow_to(each.products.size + 1, [])
    groups[each.products.size].push(at)
  }

  by_size = parallel.map(groups, group => {
    Map.of(group, at => (combinations[at].products, combinations[at].count))
  })

  Counts { by_size }
}

// Returns the count of the products other than `left_out`, if they're a closed combination.
fn Counts.without(self, products: [Product], left_out: Product) -> u32? {
  smaller = @by_size[products.size - 1]
  if smaller.is_empty() { none } else { smaller.get(others(products, left_out)) }
}

// If the given products aren't closed, a larger combination is on just the same receipts. It lies
// within this closed one, which has only one more product, so it is this one.
fn Counts.evidence(self, index: Index, combination: Combination, product: Product) -> Evidence {
  Evidence {
    given: @without(combination.products, product) else combination.count,
    suggested: index.sales[product],
    both: combination.count,
  }
}

fn Counts.each_suggestion(
  self,
  index: Index,
  combination: Combination,
  min_confidence: Percent,
  found: fn(Product, Evidence),
) {
  products = combination.products
  if products.size < 2 { return }

  var convincing = products.map(product => (product, @evidence(index, combination, product)))
  convincing.retain(((_, evidence)) => evidence.is_convincing(index.receipt_count, min_confidence))
  if convincing.is_empty() { return }

  simpler = products.filter_map(left_out => {
    count = try @without(products, left_out)
    Combination { products: others(products, left_out), count }
  })

  for (product, evidence) in convincing {
    // Without this test, "chips -> salsa" would be followed by a copy for every staple, such as
    // "milk, chips -> salsa".
    is_padded = products.size > 2 and simpler.any(each => {
      each.products.has(product) and not evidence.improves_on(@evidence(index, each, product))
    })

    if not is_padded { found(product, evidence) }
  }
}

pub fn others(products: [Product], left_out: Product) -> List<Product> {
  products.filter(product => product != left_out)
}
