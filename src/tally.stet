// Counts the receipts that have each of some sets of products, whether or not they're closed.
import parallel
import ./bitmaps
import ./index { Index, Product }
import ./views { Request, View }

// A set's products are in ascending order, and there's at least one.
pub type Tally = Map<List<Product>, u32>

// Each set is counted among the baskets of its worst seller.
pub fn count_all(index: Index, sets: Set<List<Product>>, group_bytes: Int) -> Tally {
  var by_root = Map<Product, List<List<Product>>>()
  for set in sets {
    by_root.get_or_insert(set[set.size - 1], []).push(set[..set.size - 1])
  }

  requests = by_root.map((root, rests) => Request { root, products: Set.of(rests.flatten()) })

  var tally = Tally()
  views.each_view(index, requests, group_bytes, view => {
    rests = by_root[view.root]
    for at, count in parallel.map(rests, rest => count_in(view, rest)) {
      tally[rests[at] + [view.root]] = count
    }
  })

  tally
}

fn count_in(view: View, products: [Product]) -> u32 {
  if products.is_empty() { return view.row_count }
  u32(bitmaps.count_common(products.map(product => view.bitmaps[product][..])))
}
