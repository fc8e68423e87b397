// Picks the strongest suggestions. Each is one product of a closed combination, given all the
// others.
import parallel
import ./combinations { Combinations, Lookup }
import ./index { Index, Product }
import ./strength { Evidence }
import ./thresholds { Percent }

const default_chunk_size = 4096

// `combination` is a position in the list of combinations.
pub data Suggestion { combination: Int, product: Product, evidence: Evidence }

// What a suggestion is judged by. One that's weaker than `floor` can't be among the strongest.
type Judge { index: read Index, lookup: Lookup, min_confidence: Percent, floor: Evidence? = none }

// Returns the `top` strongest, in order. It has to be given all of the closed frequent
// combinations.
pub fn strongest(
  index: Index,
  combinations: Combinations,
  min_confidence: Percent,
  top: Size,
  chunk_size: Int = default_chunk_size,
) -> List<Suggestion> {
  if top == 0 { return [] }
  var judge = Judge { index, lookup: Lookup.new(combinations), min_confidence }

  // There are few pairs, and their suggestions rule out most others before anything is looked up.
  of_pairs = judge.strongest_of(combinations, 2, top, chunk_size)
  judge.floor = of_pairs.get(top - 1)?.evidence
  judge.strongest_of(combinations, index.names.size, top, chunk_size)
}

fn Judge.strongest_of(
  self,
  combinations: Combinations,
  most_products: Int,
  top: Size,
  chunk_size: Int,
) -> List<Suggestion> {
  var best = parallel
    .filled_by(combinations.size().ceil_div(chunk_size), chunk => {
      var found = List<Suggestion>()
      for at in chunk * chunk_size..min((chunk + 1) * chunk_size, combinations.size()) {
        products = combinations.products_of(at)
        if products.size < 2 or products.size > most_products { continue }
        @each_suggestion(products, combinations.count(at), (product, evidence) => {
          found.push(Suggestion { combination: at, product, evidence })
        })
      }

      keep_strongest(edit found, top)
      found
    })
    .flatten()

  keep_strongest(edit best, top)
  best
}

// The sort is stable, so ties stay in the order of their combinations, and then of their products.
fn keep_strongest(edit suggestions: List<Suggestion>, top: Size) {
  suggestions.sort_with((a, b) => a.evidence.has_more_lift(b.evidence))
  suggestions.truncate(top)
  suggestions.shrink_to_fit()
}

inline fn Judge.each_suggestion(
  self,
  products: [Product],
  count: u32,
  found: fn(Product, Evidence),
) {
  var convincing = List<(Product, Evidence)>()
  for product in products {
    // Lift is highest if the suggestion always comes true.
    at_best = Evidence { given: count, suggested: @index.sales[product], both: count }
    if @is_below_floor(at_best) { continue }
    evidence = @evidence(products, count, product)
    if not @is_below_floor(evidence)
        and evidence.is_convincing(@index.receipt_count, @min_confidence) {
      convincing.push((product, evidence))
    }
  }

  if convincing.is_empty() { return }
  simpler = products.filter_map(left_out => {
    simpler_count = try @count_without(products, left_out)
    (others(products, left_out), simpler_count)
  })

  for (product, evidence) in convincing {
    // Without this test, "chips -> salsa" would be followed by a copy for every staple, such as
    // "milk, chips -> salsa".
    is_padded = products.size > 2 and simpler.any(((fewer, simpler_count)) => {
      fewer.has(product) and not evidence.improves_on(@evidence(fewer, simpler_count, product))
    })

    if not is_padded { found(product, evidence) }
  }
}

inline fn Judge.is_below_floor(self, evidence: Evidence) -> Bool {
  @floor is some(floor) and floor.has_more_lift(evidence)
}

// If the given products aren't closed, a larger combination is on just the same receipts. It lies
// within this closed one, which has only one more product, so it is this one.
fn Judge.evidence(self, products: [Product], count: u32, product: Product) -> Evidence {
  Evidence {
    given: @count_without(products, product) else count,
    suggested: @index.sales[product],
    both: count,
  }
}

// Returns the count of the products other than `left_out`, if they're a closed combination.
fn Judge.count_without(self, products: [Product], left_out: Product) -> u32? {
  if not @lookup.has_any_of_size(products.size - 1) { return none }
  @lookup.count_of(others(products, left_out))
}

pub fn others(products: [Product], left_out: Product) -> List<Product> {
  products.filter(product => product != left_out)
}
