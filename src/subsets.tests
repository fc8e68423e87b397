import ./combinations { Combinations }
import ./samples { bits_of }

// Returns the listed combinations that a walk finds, in order, and how many subsets it tries.
fn walk_through(products: [Product], listed: [List<Product>]) -> (List<List<Product>>, Int) {
  var all = Combinations.new(), prefixes = Prefixes.new()
  for each in listed {
    all.add(each, 1)
    prefixes.add(each)
  }

  lookup = Lookup.new(all)
  var walk = Walk.new(products), found = List<List<Product>>(), tries = 0
  while walk.advance(prefixes) {
    if walk.count_in(lookup) is not none { found.push(walk.chosen) }
    tries += 1
  }

  (found.sorted(), tries)
}

test "a walk finds just the combinations inside its own, each once" (own: u8, masks: Set<u8>) {
  listed = masks.keys().filter(mask => mask != 0)
  inside = listed.filter(mask => (mask & ~own) == 0)
  expect walk_through(bits_of(own), listed.map(mask => bits_of(mask))).0
    == inside.map(mask => bits_of(mask)).sorted()
}

test "a combination of thousands of products takes a few tries for each" {
  products = List.filled_by(100_000, n => u32(n))
  listed = [products, products.filter(n => n % 2 == 0), products.filter(n => n % 2 == 1)]
  (found, tries) = walk_through(products, listed)
  expect found == listed and tries <= 3 * products.size
}
