// Finds the listed combinations that are inside another. One of 60 products has far too many
// subsets to try, so a subset is only extended while some listed combination starts with it.
import ./combinations { Lookup, empty_hash, hash_of, hash_with }
import ./index { Product, is_ascending }

part proofs/subsets

// For the hash of each start of a combination, it has the worst seller that can come next. If two
// starts share a hash, that only makes a walk longer.
pub type Prefixes { furthest: Map<u64, Product> }

pub spec fn Prefixes.has(self, products: [Product]) -> Bool {
  is_ascending(products)
    and every at, product in products { @allows(hash_of(products[..at]), product) }
}

pub fn Prefixes.new() -> Prefixes { Prefixes { furthest: Map() } }

pub fn Prefixes.add(edit self, products: [Product]) {
  require every at in 1..products.size { products[at - 1] < products[at] }
  claim @has(products)
  claim every other: List<Product> { not (old self).has(other) or @has(other) }

  var hash = empty_hash
  for done, product in products {
    invariant hash == hash_of(products[..done])
    invariant every at in 0..done { @allows(hash_of(products[..at]), products[at]) }
    invariant every key: u64 {
      every next: Product { not (old self).allows(key, next) or @allows(key, next) }
    }

    edit furthest = @furthest.get_or_insert(hash, product)
    furthest = max(furthest, product)
    hash = hash_with(hash, product)
  }
}

inline fn Prefixes.allows(self, hash: u64, product: Product) -> Bool {
  @furthest.get(hash) is some(furthest) and product <= furthest
}

// A chosen product's position, and the hash of those that were chosen before it.
data Step { at: Size, hash: u64 }

// Visits subsets of `products`. It keeps each product before it tries leaving it out, so the large
// subsets come early. It has a stack of its own, since there can be too many products to recurse.
pub type Walk {
  pub readonly products: [Product],
  pub readonly chosen: List<Product>,
  hash: u64,
  steps: List<Step>,
}
  claim is_ascending(@products)
  claim @hash == hash_of(@chosen)
  claim are_steps_to(@steps, @chosen, @products)

// This subset has yet to be visited.
pub spec fn Walk.has_ahead(self, subset: [Product]) -> Bool {
  subset.size > 0
    and is_subset(subset, @products)
    and (@chosen.size == 0 or comes_after(subset, @chosen))
}

pub spec fn is_subset(subset: [Product], products: [Product]) -> Bool {
  every product in subset { products.has(product) }
}

pub fn Walk.new(products: [Product]) -> Walk {
  require every at in 1..products.size { products[at - 1] < products[at] }
  claim result.products == products and result.chosen.is_empty()

  var chosen = List<Product>(), steps = List<Step>()
  chosen.reserve(products.size)
  steps.reserve(products.size)
  Walk { products, chosen, hash: empty_hash, steps }
}

// Chooses the next subset, or returns false if there are no more.
pub fn Walk.advance(edit self, prefixes: Prefixes) -> Bool {
  claim @products == old @products and is_subset(@chosen, @products)

  // It skips none of the combinations that were added to the prefixes.
  claim every subset: List<Product> {
    if prefixes.has(subset) and (old self).has_ahead(subset) {
      result and (@chosen == subset or @has_ahead(subset))
    }
  }

  var next = 0
  if @steps.pop() is some(last) {
    @chosen.truncate(@steps.size)
    (@hash, next) = (last.hash, last.at + 1)
  }

  while @products.get(next) is some(product) and prefixes.allows(@hash, product) {
    invariant @hash == hash_of(@chosen) and are_steps_to(@steps, @chosen, @products)
    invariant every subset: List<Product> {
      if prefixes.has(subset) and (old self).has_ahead(subset) {
        is_reachable(subset, @products, @chosen, next)
      }
    }

    prove every subset: List<Product> {
      if prefixes.has(subset) and (old self).has_ahead(subset) {
        is_reachable(subset, @products, @chosen + [product], next + 1)
      }
    } by {
      stepping_on(subset, @products, @chosen, next)
    }

    @steps.push(Step { at: next, hash: @hash })
    @chosen.push(product)
    @hash = hash_with(@hash, product)
    next += 1
  }

  not @chosen.is_empty()
}

// Returns the count of the chosen products, if they're a listed combination.
pub fn Walk.count_in(self, lookup: Lookup) -> u32? {
  claim result == lookup.combinations.count_of(@chosen)

  lookup.count_of_hashed(@chosen, @hash)
}
