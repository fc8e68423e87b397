// The first level of the search. Most pairs of products are rare, so intersecting the lists of
// every pair would be nearly all waste. Reading through one product's baskets does all of its
// intersections at once.
import ./grid { Column, Grid }
import ./index { Index, Product }

// A better seller that makes a frequent pair with some product, on `count` receipts.
pub data Partner { product: Product, count: u32, column: Column }

// Returns the product's partners, and a grid of its baskets that has their columns.
pub fn partners_of(index: Index, product: Product) -> (List<Partner>, Grid) {
  var counts = List.filled(product + 1, u32(0)), frequent = List<Product>()
  index.gather(product, gathered => {
    for other in gathered {
      counts[other] += 1
      if counts[other] == index.min_count and other != product { frequent.push(other) }
    }
  })

  if frequent.is_empty() { return ([], Grid.new(0, 0)) }
  frequent.sort()
  var partners = List<Partner>(), columns = List.filled(counts.size, Column { strip: 0, bit: 0 })
  for number, other in frequent {
    columns[other] = Column { strip: u32(number / 8), bit: u8(1 << (number % 8)) }
    partners.push(Partner { product: other, count: counts[other], column: columns[other] })
  }

  var grid = Grid.new(counts[product], frequent.size.ceil_div(8)), row = 0
  index.gather(product, gathered => {
    for other in gathered {
      grid.strip(columns[other].strip)[row] |= columns[other].bit
      row += Int(other == product)
    }
  })

  (partners, grid)
}
