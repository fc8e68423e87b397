// The first level of the search. Most pairs of products are rare, so intersecting the lists of
// every pair would be nearly all waste. Reading through one product's baskets does all of its
// intersections at once.
import ./basket_set { BasketSet }
import ./index { Index, Product }

// A product that could join a combination, and the baskets that would then be left.
pub data Extension { product: Product, baskets: BasketSet }

// Returns the better sellers that make a frequent pair with the product. Their sets use the
// product's own numbers for its baskets.
pub fn extensions_of(index: Index, product: Product) -> List<Extension> {
  var counts = List.filled(product + 1, u32(0)), partners = List<Product>()
  index.gather(product, gathered => {
    for other in gathered {
      counts[other] += 1
      if counts[other] == index.min_count and other != product { partners.push(other) }
    }
  })

  if partners.is_empty() { return [] }
  var builder = Builder.new(product, partners, counts)
  index.gather(product, gathered => builder.add(gathered))
  builder.into_extensions(counts)
}

// Where a product's baskets go. Each step is 1 if it has that kind of set, and 0 if not.
data Route { set: u32 = 0, bitmap_step: u8 = 0, list_step: u8 = 0 }

data Delivery { set: u32 = 0, basket: u32 = 0 }

// Fills in the sets of a product's partners. `basket` is the number of the next basket.
type Builder {
  product: Product,
  routes: List<Route>,
  bitmaps: List<(Product, List<u64>)> = [],
  lists: List<(Product, List<u32>)> = [],
  basket: u32 = 0,
  for_bitmaps: List<Delivery> = [],
  for_lists: List<Delivery> = [],
}

fn Builder.new(product: Product, partners: [Product], counts: [u32]) -> Builder {
  var builder = Builder { product, routes: List.filled(counts.size, Route {}) }
  for partner in partners {
    if basket_set.is_dense(counts[partner], counts[product]) {
      builder.routes[partner] = Route { set: u32(builder.bitmaps.size), bitmap_step: 1 }
      builder.bitmaps.push((partner, basket_set.empty_bitmap(counts[product])))
    } else {
      var list = List<u32>()
      list.reserve_exact(counts[partner])
      builder.routes[partner] = Route { set: u32(builder.lists.size), list_step: 1 }
      builder.lists.push((partner, list))
    }
  }

  builder
}

// Whether a product has a bitmap, a list or neither can't be predicted. So the first loop writes
// each one to both queues, and its route's steps decide whether it stays there.
fn Builder.add(edit self, gathered: [Product]) {
  @for_bitmaps.grow_to(gathered.size, Delivery {})
  @for_lists.grow_to(gathered.size, Delivery {})
  var bitmap_count = 0, list_count = 0, basket = @basket
  for other in gathered {
    route = @routes[other]
    @for_bitmaps[bitmap_count] = Delivery { set: route.set, basket }
    @for_lists[list_count] = Delivery { set: route.set, basket }
    bitmap_count += route.bitmap_step
    list_count += route.list_step
    basket += u32(Int(other == @product))
  }

  @basket = basket
  for each in @for_bitmaps[..bitmap_count] {
    basket_set.set_bit(edit @bitmaps[each.set].1, each.basket)
  }

  for each in @for_lists[..list_count] { @lists[each.set].1.push(each.basket) }
}

fn Builder.into_extensions(take self, counts: [u32]) -> List<Extension> {
  universe = counts[@product]
  var extensions = List<Extension>()
  for (product, words) in take @bitmaps {
    baskets = BasketSet { universe, count: counts[product], members: :bitmap(words) }
    extensions.push(Extension { product, baskets })
  }

  for (product, numbers) in take @lists {
    baskets = BasketSet { universe, count: counts[product], members: :list(numbers) }
    extensions.push(Extension { product, baskets })
  }

  extensions
}
