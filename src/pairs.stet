// Finds the pairs of products that may be frequent. Most pairs are rare, so intersecting the lists
// of every pair would be nearly all waste. The few rare pairs that get through are dropped once
// their baskets are known.
import ./index { Index, Product, is_ascending }
import ./lossy
import ./marking { Counts }
import ./shelf { aisle_size, together }
import ./sieve { lists_pair }
import ./staples { staple_aisles, staple_count }

// A root's mates are the products whose baskets are intersected with its own, in ascending order.
// For the search, they're the better sellers that it may make a frequent pair with, which includes
// all that it does make one with. `counts` is exact for the first few, which are staples.
pub data Likely { mates: List<Product> = [], counts: List<u32> = [] }

// Keeps only the wanted mates.
pub fn Likely.among(self, wanted: Set<Product>) -> Likely {
  var kept = Likely {}
  for at, mate in @mates {
    if not wanted.has(mate) { continue }
    kept.mates.push(mate)
    if @counts.get(at) is some(count) { kept.counts.push(count) }
  }

  kept
}

spec fn Likely.has_exact_counts(self, index: Index, product: Int) -> Bool {
  @counts.size <= @mates.size
    and every at, count in @counts { count == together(index.shelves, product, @mates[at]) }
}

// It has all of the product's frequent mates before `end`.
spec fn Likely.misses_none(self, index: Index, product: Product, end: Int) -> Bool {
  every other in 0..min(end, Int(product)) {
    if index.is_frequent_pair(product, other) { @mates.has(u32(other)) }
  }
}

// Has an item for each product, but only the roots get any mates.
pub fn likely_mates(index: Index, roots: [Product]) -> List<Likely> {
  require every root in roots { root < index.sales.size }
  proved require is_ascending(roots)
  claim result.size == index.sales.size
  claim every root in roots { result[root].misses_none(index, root, root) }
  claim every product, each in result { each.has_exact_counts(index, product) }

  var likely = with_staples(index, roots)
  others = match take sieve.sift(index, roots_after(roots, staple_count)) {
    :narrowed(found) => found
    :crowded(crowded) => lossy.likely_mates(index, crowded)
  }

  for done, (root, more) in others {
    invariant every each in roots {
      likely[each].misses_none(index, each, staple_count)
        and every other in staple_count..Int(each) {
          if lists_pair(others[..done], each, other) { likely[each].mates.has(u32(other)) }
        }
    }

    likely[root].mates.extend(more)
  }

  likely
}

fn with_staples(index: Index, roots: [Product]) -> List<Likely> {
  proved require is_ascending(roots), every root in roots { root < index.sales.size }
  claim result.size == index.sales.size
  claim every root in roots { result[root].misses_none(index, root, staple_count) }
  claim every product, each in result { each.has_exact_counts(index, product) }

  var likely = List.filled(index.sales.size, Likely {})
  for aisle in 0..staple_aisles {
    invariant are_all_counted(likely, index)

    first = aisle * aisle_size
    later = roots_after(roots, first)
    for at, counts in staples.count_aisle(index, aisle, later) {
      invariant every root in roots { likely[root].misses_none(index, root, first) }
      invariant every root in later[..at] {
        root < likely.size and likely[root].misses_none(index, root, first + aisle_size)
      }

      likely[later[at]].add_aisle(index, later[at], first, counts)
    }
  }

  likely
}

spec fn are_all_counted(likely: [Likely], index: Index) -> Bool {
  likely.size == index.sales.size and every product, each in likely {
    each.counts.size == each.mates.size and each.has_exact_counts(index, product)
  }
}

// Adds the root's frequent mates in the aisle that starts at `first`.
fn Likely.add_aisle(edit self, index: Index, root: Product, first: Size, counts: Counts) {
  proved require @counts.size == @mates.size,
    @has_exact_counts(index, root),
    @misses_none(index, root, first)
  proved require every k in 0..aisle_size { counts[k] == together(index.shelves, root, first + k) }
  claim @counts.size == @mates.size and @has_exact_counts(index, root)
  claim @misses_none(index, root, first + aisle_size)

  for staple in first..min(first + aisle_size, root) {
    invariant @misses_none(index, root, staple)

    if counts[staple - first] < index.min_count { continue }
    @mates.push(u32(staple))
    @counts.push(counts[staple - first])
  }
}

fn roots_after(roots: [Product], product: Int) -> [Product] {
  proved require is_ascending(roots)
  claim is_ascending(result)
  claim every root: Product { result.has(root) == (root > product and roots.has(root)) }

  roots[roots.partition_point(root => root <= product)..]
}
