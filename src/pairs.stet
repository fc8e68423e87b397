// Finds the pairs of products that may be frequent. Most pairs are rare, so intersecting the lists
// of every pair would be nearly all waste. The few rare pairs that get through are dropped once
// their baskets are known.
import ./index { Index, Product, is_ascending }
import ./lossy
import ./shelf { aisle_size }
import ./sieve
import ./staples { staple_aisles, staple_count }

// The better sellers that a product may make a frequent pair with, in ascending order. That
// includes all that it does make one with. `counts` has the exact counts of the first few, which
// are staples.
pub data Likely { partners: List<Product> = [], counts: List<u32> = [] }

// Has an item for each product, but only the roots get any partners.
pub fn likely_partners(index: Index, roots: [Product]) -> List<Likely> {
  proved require is_ascending(roots)

  var likely = List.filled(index.sales.size, Likely {})
  for aisle in 0..staple_aisles {
    first = aisle * aisle_size
    later = roots_after(roots, first)
    for at, counts in staples.count_aisle(index, aisle, later) {
      root = later[at]
      for staple in first..min(first + aisle_size, root) {
        if counts[staple - first] < index.min_count { continue }
        likely[root].partners.push(u32(staple))
        likely[root].counts.push(counts[staple - first])
      }
    }
  }

  others = match take sieve.sift(index, roots_after(roots, staple_count)) {
    :narrowed(found) => found
    :crowded(crowded) => lossy.likely_partners(index, crowded)
  }

  for (root, more) in take others { likely[root].partners.append(more) }
  likely
}

fn roots_after(roots: [Product], product: Int) -> [Product] {
  roots[roots.partition_point(root => root <= product)..]
}
