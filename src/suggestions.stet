// Picks the strongest suggestions. Each is one product of a closed combination, given all the
// others. It's left out if it has a rival, which is a smaller listed combination inside its own
// that suggests the same product about as well. That's README.md's test of 1.1 times.
import parallel
import ./combinations { Combinations, Lookup, sum_of, rank_sum_of }
import ./index { Index, Product }
import ./strength { Evidence }
import ./subsets { Prefixes, Walk, is_subset }
import ./tally { Tally }
import ./thresholds { Percent, Positive }

part proofs/suggestions

const default_chunk_size = 4096

// Scanning a combination for this many products is quicker than looking up each of its own.
const few_candidates = 16

// `combination` is a position in the list of combinations.
pub data Suggestion { combination: Int, product: Product, evidence: Evidence }

// A section has only the combinations with `product`. `counts` has each one's count without it.
pub data Focus { product: Product, counts: read Tally }

// What a suggestion is judged by.
type Judge {
  index: read Index,
  combinations: read Combinations,
  lookup: Lookup,
  min_confidence: Percent,
  focus: Focus?,
}
  claim identical(@lookup.combinations, @combinations)

// The suggestions of the combinations from `first` up to `end`, with no floor and no limit.
spec fn Judge.all(self, first: Int, end: Int, most_products: Int) -> [Suggestion] {
  decreases end

  if end <= max(first, 0) or end > @combinations.rows().size { return [] }
  products = @combinations.rows()[end - 1].products
  is_wanted = 2 <= products.size <= most_products
  @all(first, end - 1, most_products) + if is_wanted { @all_of(end - 1, products) } else { [] }
}

// Those of one combination that suggest one of these products.
spec fn Judge.all_of(self, at: Int, products: [Product]) -> [Suggestion] {
  claim every each in result { @is_convincing(each.evidence) }

  product = products.last() else return []
  earlier = @all_of(at, products[..products.size - 1])
  row = @combinations.rows().get(at) else return earlier
  evidence = @evidence_in(row.products, row.count, product) else return earlier
  if not @is_convincing(evidence) or @has_rival(row.products, product, evidence) { return earlier }

  earlier + [Suggestion { combination: at, product, evidence }]
}

// This is `evidence`, or none if the counts make no sense.
spec fn Judge.evidence_in(self, products: [Product], both: u32, product: Product) -> Evidence? {
  opaque

  given = @known_count(without(products, product), product) else both
  suggested = try @index.sales.get(product)
  if 1 <= both <= min(given, suggested) { Evidence { given, suggested, both } } else { none }
}

// The count of the products that are left without `left_out`, if it's on record.
spec fn Judge.known_count(self, rest: [Product], left_out: Product) -> u32? {
  if @focus is some(focus) and focus.product == left_out { return focus.counts.get(rest) }
  @combinations.count_of(rest)
}

// Some listed combination is a rival of the suggestion.
spec fn Judge.has_rival(self, products: [Product], product: Product, evidence: Evidence) -> Bool {
  any row in @combinations.rows() { @is_rival(row.products, products, product, evidence) }
}

spec fn Judge.is_rival(
  self,
  fewer: [Product],
  products: [Product],
  product: Product,
  evidence: Evidence,
) -> Bool {
  is_inside(fewer, products)
    and @combinations.count_of(fewer) is some(count)
    and @does_as_well(fewer, count, product, evidence)
}

spec fn is_inside(fewer: [Product], products: [Product]) -> Bool {
  fewer.size < products.size and is_subset(fewer, products)
}

spec fn Judge.does_as_well(
  self,
  fewer: [Product],
  count: u32,
  product: Product,
  evidence: Evidence,
) -> Bool {
  fewer.size > 1
    and fewer.has(product)
    and @evidence_in(fewer, count, product) is some(simpler)
    and 10 * evidence.both * simpler.given < 11 * simpler.both * evidence.given
}

spec fn without(products: [Product], left_out: Product) -> [Product] {
  opaque

  at = products.find(left_out) else return products
  products[..at] + products[at + 1..]
}

// How many of the suggestions have at least the lift of `level`.
spec fn reaching(suggestions: [Suggestion], level: Evidence) -> Int {
  suggestions.count(each => not level.has_more_lift(each.evidence))
}

// A weaker suggestion never comes before a stronger one.
spec fn is_in_order(suggestions: [Suggestion]) -> Bool {
  every at, each in suggestions {
    every earlier in 0..at {
      not each.evidence.has_more_lift(suggestions[earlier].evidence)
    }
  }
}

// The test of `count_of` only rules out a combination that's listed twice, with different counts.
spec fn is_copy(combinations: Combinations, long: Suggestion, short: Suggestion) -> Bool {
  long.product == short.product
    and combinations.rows().get(long.combination) is some(larger)
    and combinations.rows().get(short.combination) is some(smaller)
    and is_inside(smaller.products, larger.products)
    and combinations.count_of(smaller.products) == smaller.count
    and long.evidence.both * short.evidence.given <= short.evidence.both * long.evidence.given
}

// Returns the `top` strongest, in order. It has to be given all of the closed frequent
// combinations, or all that have the focus. Suggestions are compared only with those it's given.
pub fn strongest(
  index: Index,
  combinations: Combinations,
  min_confidence: Percent,
  top: Size,
  chunk_size: Positive = default_chunk_size,
  focus: Focus? = none,
) -> List<Suggestion> {
  claim result.size <= top and is_in_order(result)
  claim every each in result {
    each.evidence.is_convincing(index.receipt_count, min_confidence)
  }

  // None has a rival, and none of the strongest is lost.
  spec rules = Judge {
    index,
    combinations,
    lookup: Lookup.new(combinations),
    min_confidence,
    focus,
  }

  spec all = rules.all(0, combinations.size(), index.names.size)
  claim every each in result { all.has(each) }
  claim if top > 0 {
    every level: Evidence { reaching(result, level) == min(reaching(all, level), top) }
  }

  // A buyer never reads a longer version of a suggestion that comes true no more often.
  claim every long in result {
    every short in result { not is_copy(combinations, long, short) }
  } by {
    rules.none_is_a_copy(long, short)
  }

  if top == 0 { return [] }
  judge = Judge { index, combinations, lookup: Lookup.new(combinations), min_confidence, focus }
  judge.strongest(top, chunk_size)
}

fn Judge.strongest(self, top: Size, chunk_size: Positive) -> List<Suggestion> {
  spec all = @all(0, @combinations.size(), @index.names.size)
  claim result.size <= top and is_in_order(result)
  claim every each in result { all.has(each) and @is_convincing(each.evidence) }

  // None of the strongest is lost. At any lift, it has as many as there are, up to `top`.
  claim every level: Evidence { reaching(result, level) == min(reaching(all, level), top) }

  // There are few pairs, and their suggestions rule out most others before anything is looked up.
  of_pairs = @strongest_of(min(2, @index.names.size), none, top, chunk_size)
  floor = of_pairs.get(top - 1)?.evidence
  prove every level: Evidence {
    min(reaching(above(all, floor), level), top) == min(reaching(all, level), top)
  } by {
    if floor is some(least) {
      floor_loses_none(all, least, level)
      prove reaching(of_pairs, least) == top
      @larger_combinations_only_add(
        @combinations.size(),
        min(2, @index.names.size),
        @index.names.size,
        least,
      )
    }
  }

  @strongest_of(@index.names.size, floor, top, chunk_size)
}

// Leaves out the suggestions that are weaker than `floor`.
fn Judge.strongest_of(
  self,
  most_products: Int,
  floor: Evidence?,
  top: Size,
  chunk_size: Positive,
) -> List<Suggestion> {
  claim result.size <= top and is_in_order(result)
  claim @stands_for(result, @all(0, @combinations.size(), most_products), floor, top)

  size = @combinations.size()
  prefixes = @prefixes_of_contenders(most_products, floor)
  chunks = parallel.filled_by(size.ceil_div(chunk_size), chunk => {
    @strongest_between(
      chunk * chunk_size,
      min((chunk + 1) * chunk_size, size),
      most_products,
      floor,
      prefixes,
      top,
    )
  })

  var best = List<Suggestion>()
  for chunk, found in chunks {
    invariant @stands_for(best, @all(0, min(chunk * chunk_size, size), most_products), floor, top)

    spec first = chunk * chunk_size
    spec end = min((chunk + 1) * chunk_size, size)
    prove first <= end and @stands_for(found, @all(first, end, most_products), floor, top)
    proof @all_joins(first, end, most_products)
    proof @shares_join(
      best,
      @all(0, first, most_products),
      found,
      @all(first, end, most_products),
      floor,
      top,
    )
    best.extend(found)
  }

  keep_strongest(edit best, top)
  best
}

// A suggestion is only compared with combinations that have its product, so it's enough to know
// those with a product that may reach the floor. Usually few of them have one.
fn Judge.prefixes_of_contenders(self, most_products: Int, floor: Evidence?) -> Prefixes {
  claim @has_contenders(result, most_products, floor)

  contends = parallel.filled_by(@combinations.size(), at => {
    @contends(@combinations.products_of(at), most_products, floor)
  })

  var prefixes = Prefixes.new()
  for at, is_contender in contends {
    if is_contender { prefixes.add(@combinations.products_of(at)) }
  }

  prefixes
}

inline fn Judge.contends(self, products: [Product], most_products: Int, floor: Evidence?) -> Bool {
  claim result == @is_contender(products, most_products, floor)

  2 <= products.size <= most_products and products.any(product => @may_reach(product, floor))
}

fn Judge.strongest_between(
  self,
  first: Size,
  end: Size,
  most_products: Int,
  floor: Evidence?,
  prefixes: Prefixes,
  top: Size,
) -> List<Suggestion> {
  require end <= @combinations.size()
  proved require @has_contenders(prefixes, most_products, floor)
  claim @stands_for(result, @all(first, end, most_products), floor, top)

  var found = List<Suggestion>()
  for at in first..end {
    invariant found == above(@all(first, at, most_products), floor)
    invariant every each in found { @is_convincing(each.evidence) }

    if 2 <= @combinations.products_of(at).size <= most_products {
      @add_suggestions(at, floor, prefixes, edit found)
    }
  }

  keep_strongest(edit found, top)
  found
}

// The sort is stable, so ties stay in the order of their combinations, and then of their products.
fn keep_strongest(edit suggestions: List<Suggestion>, top: Size) {
  claim suggestions.size <= top and is_in_order(suggestions)
  claim every each in suggestions { (old suggestions).has(each) }
  claim every level: Evidence {
    reaching(suggestions, level) == min(reaching(old suggestions, level), top)
  }

  proof lift_can_sort()
  suggestions.sort_with((a, b) => a.evidence.has_more_lift(b.evidence))
  prove every level: Evidence {
    reaching(suggestions[..min(top, suggestions.size)], level)
      == min(reaching(suggestions, level), top)
  } by {
    the_strongest_come_first(suggestions, min(top, suggestions.size), level)
  }

  suggestions.truncate(top)
  suggestions.shrink_to_fit()
}

inline fn Judge.add_suggestions(
  self,
  at: Size,
  floor: Evidence?,
  prefixes: Prefixes,
  edit found: List<Suggestion>,
) {
  proved require at < @combinations.rows().size
  proved require @has_contenders(prefixes, @combinations.rows()[at].products.size, floor)
  claim found == old found + above(@all_of(at, @combinations.rows()[at].products), floor)

  (products, count) = (@combinations.products_of(at), @combinations.count(at))
  var candidates = @candidates_in(products, count, floor)
  if not candidates.is_empty() { @drop_rivaled(edit candidates, products, prefixes) }
  for done, product in products {
    invariant found == old found + above(@all_of(at, products[..done]), floor)

    if candidates.get(product) is some(evidence) {
      found.push(Suggestion { combination: at, product, evidence })
    }
  }
}

// Returns the products whose suggestions are convincing and reach the floor.
inline fn Judge.candidates_in(
  self,
  products: [Product],
  count: u32,
  floor: Evidence?,
) -> Map<Product, Evidence> {
  claim every product in products {
    result.get(product) == @candidate(products, count, product, floor)
  }

  claim every product, _ in result { @can_reach(product, floor) }

  rank_sum = rank_sum_of(products)
  var candidates = Map<Product, Evidence>()
  for done, product in products {
    invariant every each in products[..done] {
      candidates.get(each) == @candidate(products, count, each, floor)
    }

    invariant every each, evidence in candidates {
      @can_reach(each, floor) and @candidate(products, count, each, floor) == evidence
    }

    proof @lift_is_at_most(products, count, product, floor)
    if not @may_reach(product, floor) { continue }
    evidence = @evidence(products, rank_sum, count, product)
    if not is_below(evidence, floor) and @is_convincing(evidence) { candidates[product] = evidence }
  }

  candidates
}

// Lift is highest if the suggestion always comes true.
inline fn Judge.may_reach(self, product: Product, floor: Evidence?) -> Bool {
  claim result == @can_reach(product, floor)

  not is_below(Evidence { given: 1, suggested: @index.sales[product], both: 1 }, floor)
}

inline fn is_below(evidence: Evidence, floor: Evidence?) -> Bool {
  floor is some(least) and least.has_more_lift(evidence)
}

inline fn Judge.is_convincing(self, evidence: Evidence) -> Bool {
  spec beats_chance = evidence.both * @index.receipt_count > evidence.given * evidence.suggested
  claim result == (beats_chance and @min_confidence.is_met_by(evidence.both, evidence.given))

  evidence.is_convincing(@index.receipt_count, @min_confidence)
}

// Without this, "chips -> salsa" would be followed by a copy for every staple, such as
// "milk, chips -> salsa".
fn Judge.drop_rivaled(
  self,
  edit candidates: Map<Product, Evidence>,
  products: [Product],
  prefixes: Prefixes,
) {
  proved require every row in @combinations.rows() {
    if 2 <= row.products.size < products.size
        and (any product in row.products { candidates.has(product) }) {
      prefixes.has(row.products)
    }
  }

  claim are_among(candidates, old candidates)
  claim every product, evidence in old candidates {
    candidates.has(product) == not @has_rival(products, product, evidence)
  }

  var walk = Walk.new(products)
  while not candidates.is_empty() and walk.advance(prefixes) {
    invariant walk.products == products and are_among(candidates, old candidates)
    invariant every product, evidence in old candidates {
      candidates.has(product) or @has_rival(products, product, evidence)
    }

    // If a candidate that's left has a rival, the walk has yet to reach it.
    invariant every product, evidence in candidates {
      every row in @combinations.rows() {
        not @is_rival(row.products, products, product, evidence)
          or (prefixes.has(row.products) and walk.has_ahead(row.products))
      }
    }

    if 2 <= walk.chosen.size < products.size and walk.count_in(@lookup) is some(count) {
      @drop_rivaled_by(edit candidates, walk.chosen, count)
    }
  }
}

// Drops the candidates that this smaller combination is a rival of.
fn Judge.drop_rivaled_by(
  self,
  edit candidates: Map<Product, Evidence>,
  fewer: [Product],
  count: u32,
) {
  proved require fewer.size >= 2
  claim are_among(candidates, old candidates)
  claim every product, evidence in old candidates {
    candidates.has(product) == not @does_as_well(fewer, count, product, evidence)
  }

  // Either side may have thousands of products while the other has two.
  suspects: [Product] = if candidates.size <= few_candidates < fewer.size {
    candidates.keys().filter(product => fewer.has(product))
  } else {
    fewer
  }

  rank_sum = rank_sum_of(fewer)
  for done, product in suspects {
    invariant are_among(candidates, old candidates)
    invariant every each, evidence in old candidates {
      candidates.has(each)
        == not (suspects[..done].has(each) and @does_as_well(fewer, count, each, evidence))
    }

    evidence = candidates.get(product) else continue
    if not evidence.improves_on(@evidence(fewer, rank_sum, count, product)) {
      candidates.swap_remove(product)
    }
  }
}

// If the given products aren't closed, a larger combination is on just the same receipts. It lies
// within this closed one, which has only one more product, so it is this one.
fn Judge.evidence(
  self,
  products: [Product],
  rank_sum: Int,
  count: u32,
  product: Product,
) -> Evidence {
  proved require products.has(product), rank_sum == sum_of(products)
  claim result == @evidence_in(products, count, product)

  Evidence {
    given: @count_without(products, rank_sum, product) else count,
    suggested: @index.sales[product],
    both: count,
  }
}

// Returns the count of the products other than `left_out`, if they're a closed combination or it's
// the focus that's left out.
//
// `rank_sum` is that of all the products. A stocktake has thousands, and it rules out nearly every
// lookup without listing the others. So callers work it out once, and not for each product.
fn Judge.count_without(self, products: [Product], rank_sum: Int, left_out: Product) -> u32? {
  proved require products.has(left_out), rank_sum == sum_of(products)
  claim result == @known_count(without(products, left_out), left_out)

  if @focus is some(focus) and focus.product == left_out {
    return focus.counts[others(products, left_out)]
  }

  if not @lookup.may_have(products.size - 1, rank_sum - left_out) { return none }
  @lookup.count_of(others(products, left_out))
}

pub fn others(products: [Product], left_out: Product) -> List<Product> {
  claim result == without(products, left_out)

  at = products.find(left_out) else panic("the combination has the product")
  products[..at] + products[at + 1..]
}
