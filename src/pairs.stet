// The first level of the search. Most pairs of products are rare, so intersecting the lists of
// every pair would be nearly all waste. Reading through one product's baskets does all of its
// intersections at once.
import ./basket_set { BasketSet }
import ./index { Index, Product }

// A product that could join a combination, and the baskets that would then be left.
pub data Extension { product: Product, baskets: BasketSet }

// Returns the better sellers that make a frequent pair with the product. Their sets use the
// product's own numbers for its baskets.
pub fn extensions_of(index: Index, product: Product) -> List<Extension> {
  var counts = List.filled(product + 1, u32(0)), partners = List<Product>()
  index.gather(product, gathered => {
    for other in gathered {
      counts[other] += 1
      if counts[other] == index.min_count and other != product { partners.push(other) }
    }
  })

  if partners.is_empty() { return [] }
  var slots = List<u32?>.filled(product + 1, none)
  for slot, partner in partners { slots[partner] = u32(slot) }

  var lists = List.filled(partners.size, List<u32>()), basket: u32 = 0
  index.gather(product, gathered => {
    for other in gathered {
      if slots[other] is some(slot) { lists[slot].push(basket) }
      if other == product { basket += 1 }
    }
  })

  List.filled_by(partners.size, slot => Extension {
    product: partners[slot],
    baskets: BasketSet.of_list(lists[slot], index.sales[product]),
  })
}
