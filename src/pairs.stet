// Finds the pairs of products that may be frequent. Most pairs are rare, so intersecting the lists
// of every pair would be nearly all waste. The few rare pairs that get through are dropped once
// their baskets are known.
import ./index { Index, Product }
import ./lossy
import ./shelf { aisle_size }
import ./sieve
import ./staples { staple_aisles, staple_count }

// Returns, for each product, the better sellers that it may make a frequent pair with, in ascending
// order. That includes all that it does make one with. Only the roots get any.
pub fn likely_partners(index: Index, roots: [Product]) -> List<List<Product>> {
  var partners = List.filled(index.sales.size, List<Product>())
  for aisle in 0..staple_aisles {
    first = aisle * aisle_size
    later = roots_after(roots, first)
    for at, counts in staples.count_aisle(index, aisle, later) {
      root = later[at]
      for staple in first..min(first + aisle_size, root) {
        if counts[staple - first] >= index.min_count { partners[root].push(u32(staple)) }
      }
    }
  }

  others = match take sieve.sift(index, roots_after(roots, staple_count)) {
    :narrowed(found) => found
    :crowded(crowded) => lossy.likely_partners(index, crowded)
  }

  for (root, more) in take others { partners[root].append(more) }
  partners
}

fn roots_after(roots: [Product], product: Int) -> [Product] {
  roots[roots.partition_point(root => root <= product)..]
}
